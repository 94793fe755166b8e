// For calls that are written as JSON, since their types wouldn't let a test make them.
import json
import server/scenarios { TestClient }
import ./moves { own_row }

pub fn first_attempt_as_json(grower: TestClient) -> Text {
  json.fill(`{"season": 1, "grower_id": ?, "number": 1}`, own_row(grower).grower_id)
}

// Returns the statuses of calls that each have a remark that's blank or too long, and then of one
// that's as long as can be. `body` has a ? for the remark.
pub fn statuses_for_remarks(client: TestClient, path: Str, body: Str) -> List<Int> {
  remarks: List<Text> = [
    "",
    " \n",
    "\u{A0}\u{3000}",
    "\u{200B} \u{2060}",
    "é".repeat(201),
    "é".repeat(200),
  ]
  remarks.map(remark => client.post(path, body.replace("?", json.fill("?", remark))).status())
}
