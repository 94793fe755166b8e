// Plays drawn seasons on the real server and on a plain model, and compares them as they go. The
// model and the four parts of that job are in drawn_seasons/.
import server/scenarios { kill, start }
import ./drawn_seasons/comparing { History, compare }
import ./drawn_seasons/coverage { Coverage }
import ./drawn_seasons/drawing { draw_steps }
import ./drawn_seasons/sending { new_game }
import ./main { play }

with scenarios

test "the server agrees with a plain model of the rules" (seed: u32) {
  set_time_limit(5m)
  var reached = Coverage()
  play(() => play_drawn(seed, edit reached))
}

// Without this, a change to the draw could leave the test above passing on little but refusals.
test "drawn seasons reach every kind of action, refusal and mark" {
  set_time_limit(5m)
  var reached = Coverage()

  // About one seed in five reaches each of the rarest, so a new draw may need other seeds.
  for seed in [29, 50, 96] { play(() => play_drawn(u32(seed), edit reached)) }
  expect reached.missed() == []
}

fn play_drawn(seed: u32, edit reached: Coverage) {
  var game = new_game(), history = History {}
  for step in draw_steps(seed, game.model) {
    match step {
      :act(by, action) => {
        reached.note_action(game.model, by, action)
        game.act(by, action)
      }
      :pass(minutes) => game.pass(minutes)
      :restart => {
        kill()
        start([])
      }
      :look(viewer) => for shown in compare(game, edit history, viewer) {
        reached.note_season(game.model, shown)
      }
    }
  }
}
