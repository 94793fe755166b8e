// These tests break each rule in `State.rules` on purpose. The mutations never do, so nothing else
// would notice if a rule were weakened or removed. The same works for a rule that you add.

const closing = Moment.epoch() + 240h
const in_season = closing - 1ms

// Season 1 is open until `closing`.
fn sample_state() -> State {
  var sample = State {}
  sample.seasons.insert(1, Season { name: "Summer", closes_at: closing })
  sample
}

// Returns whether the rules let this person make this edit to the sample.
fn is_allowed(
  user_id: Str,
  role: Role = :grower,
  at: Moment = in_season,
  make_edit: fn(edit State),
) -> Bool {
  before = sample_state()
  var after = copy before, tx = saved_state.fake_tx(user_id, at, role.rank())
  make_edit(edit after)
  saved_state.run_rules(before, after, edit tx)
  tx.broken_rule is none
}

test "only an organizer can set someone else's name" {
  expect is_allowed("ann", db => db.names.put("ann", "Ann"))
  expect not is_allowed("bo", each(Role.grower, Role.steward), db => db.names.put("ann", "Ann"))
  expect is_allowed("bo", :organizer, db => db.names.put("ann", "Ann"))
}

// ## Seasons

const autumn = Season { name: "Autumn", closes_at: closing + 240h }

test "only an organizer opens or edits a season" {
  role = each(Role.grower, Role.steward, Role.organizer)
  expect is_allowed("ann", role, closing, db => db.seasons.put(2, autumn)) == (role is :organizer)
  expect is_allowed("ann", role, db => db.seasons.put(1, Season { ..autumn, closes_at: closing }))
    == (role is :organizer)
}

test "a season opens after the last has closed" {
  expect not is_allowed("ann", :organizer, db => db.seasons.put(each(0, 2, 3), autumn))
}

test "a season is never removed, or edited after closing" {
  expect not is_allowed("ann", :organizer, each(in_season, closing), db => db.seasons.remove(1))
  expect not is_allowed("ann", :organizer, closing, db => db.seasons.put(1, autumn))
}
