// Reads the mail that the server has sent.
import server/scenarios { Checkpoint, becomes_true, checkpoint, last_as_reply, wait }

// Returns the code in the newest mail to them, which starts with that or with a link that ends in
// it.
pub fn mailed_code(name: Str, since: Checkpoint) -> Text {
  to_them: Text = "MAIL {name.lower_ascii()}@example.com"
  expect becomes_true(20s, () => not since.outgoing_calls(to_them).is_empty())
  line = copy last_as_reply(since.outgoing_calls(to_them)).body.lines()[0]
  Text(line.cut('#').1 else line)
}

// Returns the lines of each mail that they've had, apart from blank ones.
pub fn mail_to(name: Str, since: Checkpoint) -> List<List<Text>> {
  // Someone who joined has the address as they typed it, with its capital.
  sent = since.outgoing_calls("MAIL ")
    .filter(it => it.text.lower_ascii().starts_with("mail {name}@example.com"))
  sent.map(it => it.body.lines().filter(line => not line.is_blank()).map(line => Text(line)))
}

// Returns a checkpoint that's after all the mail so far.
pub fn once_mail_has_gone() -> Checkpoint {
  wait(5s)
  checkpoint()
}
