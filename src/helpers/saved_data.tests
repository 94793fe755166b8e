// For scenes that start on a data folder that an earlier build saved.
import server/scenarios { TestClient, checkpoint, move_clock, start, write_file }
import ../main { run_scene }

pub fn play_from_eleven(old_files: [(Str, [u8])], scene: fn()) {
  run_scene(autostart: false, () => {
    start_at_eleven(old_files)
    scene()
  })
}

// Each folder was saved by a scene on March 1, so this starts the server at 11:00 that day.
pub fn start_at_eleven(old_files: [(Str, [u8])]) {
  for (name, bytes) in old_files { write_file("data/{name}", bytes) }
  move_clock(2h)
  start([])
}

// Every scene gives its calls the same idempotency keys, and the folder has the old scene's.
pub fn with_new_key(client: TestClient) -> TestClient {
  client.with_header("idempotency-key", "at-{checkpoint().at}")
}
