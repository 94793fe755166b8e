// These tests break each rule in `State.rules` on purpose. The mutations never do, so nothing else
// would notice if a rule were weakened or removed.

import ../share/contest { Grams, Remark }
import ./attempt { Correction, Declaration, Protest, Reply, Ruling, Weighing }

const closing = Moment.epoch() + 240h
const in_season = closing - 1ms

const entry = Entry { at: in_season }
const declared = Attempt { declaration: Declaration { variety: "Domingo", at: in_season - 2h } }

fn weighed_by(steward_id: Str, grams: Grams = 900, at: Moment = in_season - 10m) -> Attempt {
  Attempt { ..declared, weighing: Weighing { grams, steward_id, at, allows_protest: true } }
}

// A change has to date what it adds with its own time. These do, so that a test of another rule
// isn't passed by that one.
fn just_declared(at: Moment = in_season) -> Attempt {
  Attempt { declaration: Declaration { variety: "Domingo", at } }
}

fn just_weighed_by(steward_id: Str) -> Attempt { weighed_by(steward_id, at: in_season) }

fn corrected(attempt: Attempt, grams: Grams = 950) -> Attempt {
  Attempt { ..attempt, correction: Correction { grams, at: in_season } }
}

// Season 1 is open until `closing`, and Sam has done all of its weighing. Ann has one weight, Bo's
// first attempt is waiting, Cy has had all three, and Di hasn't begun. Ed's weight was corrected,
// and Flo's is an hour old.
fn sample_state() -> State {
  var sample = State {}
  sample.names.insert("cy", "Cy")
  sample.names.insert("sam", "Sam")
  sample.seasons.insert(1, Season { name: "Summer", closes_at: closing })
  for id in ["ann", "bo", "cy", "di", "ed", "flo"] { sample.entries.insert((1, id), entry) }
  sample.attempts.insert((1, "ann", 1), weighed_by("sam"))
  sample.attempts.insert((1, "bo", 1), declared)
  for number in 1..=3 { sample.attempts.insert((1, "cy", number), weighed_by("sam")) }
  sample.attempts.insert((1, "ed", 1), corrected(weighed_by("sam")))
  sample.attempts.insert((1, "flo", 1), weighed_by("sam", at: in_season - 1h))
  sample
}

// Returns whether the rules let this person make this edit to the sample.
fn is_allowed(
  user_id: Str,
  role: Role = :grower,
  at: Moment = in_season,
  make_edit: fn(edit State),
) -> Bool {
  before = sample_state()
  var after = copy before, tx = saved_state.fake_tx(user_id, at, role.rank())
  make_edit(edit after)
  saved_state.run_rules(before, after, edit tx)
  tx.broken_rule is none
}

fn may_put(user_id: Str, role: Role, key: AttemptKey, attempt: Attempt) -> Bool {
  is_allowed(user_id, role, db => db.attempts.put(key, attempt))
}

test "only an organizer can set someone else's name" {
  expect is_allowed("ann", db => db.names.put("ann", "Ann"))
  expect not is_allowed("bo", each(Role.grower, Role.steward), db => db.names.put("ann", "Ann"))
  expect is_allowed("bo", :organizer, db => db.names.put("ann", "Ann"))
}

fn may_name_beside_bill(name: UserName) -> Bool {
  is_allowed("ann", :organizer, db => {
    db.names.put("bill", "Bill B.")
    db.names.put("ann", name)
  })
}

test "a new name can be told from every other" {
  expect may_name_beside_bill("Billy")
  expect not may_name_beside_bill(each("BiII B.", "bill  b.", "\u{202E}.B lliB", "\u{410}nn"))
}

// ## Seasons

const autumn = Season { name: "Autumn", closes_at: closing + 240h }

test "only an organizer opens or edits a season" {
  role = each(Role.grower, Role.steward, Role.organizer)
  expect is_allowed("ann", role, closing, db => db.seasons.put(2, autumn)) == (role is :organizer)
  expect is_allowed("ann", role, db => db.seasons.put(1, Season { ..autumn, closes_at: closing }))
    == (role is :organizer)
}

test "a season opens after the last has closed" {
  expect not is_allowed("ann", :organizer, db => db.seasons.put(each(0, 2, 3), autumn))
}

test "a season stays, and takes nothing but protests after closing" {
  expect not is_allowed("ann", :organizer, db => db.seasons.remove(1))

  at = each(in_season, closing)
  renamed = Season { name: "June", closes_at: closing }
  expect is_allowed("ann", :organizer, at, db => db.seasons.put(1, renamed)) == (at < closing)
  expect is_allowed("gus", :grower, at, db => db.entries.put((1, "gus"), entry)) == (at < closing)
  expect is_allowed("di", :grower, at, db => db.attempts.put((1, "di", 1), just_declared(at)))
    == (at < closing)
  weighed = weighed_by("sam", at: at)
  expect is_allowed("sam", :steward, at, db => db.attempts.put((1, "bo", 1), weighed))
    == (at < closing)
  changed = Attempt { ..weighed_by("sam"), correction: Correction { grams: 950, at } }
  expect is_allowed("sam", :steward, at, db => db.attempts.put((1, "ann", 1), changed))
    == (at < closing)
}

test "a closed season keeps its names" {
  (id, name) = each(("cy", "Cy"), ("sam", "Sam"))
  at = each(in_season, closing)
  expect is_allowed(id, :grower, at, db => db.names.put(id, "Zed")) == (at < closing)
  expect is_allowed(id, :grower, at, db => db.names.remove(id)) == (at < closing)
  expect is_allowed("gus", :grower, at, db => db.names.put("gus", "Zed"))
  expect not is_allowed("gus", :grower, at, db => db.closing_names.put((1, "gus"), ""))

  kept = each(name, "Zed")
  may_keep = is_allowed(id, :grower, at, db => {
    db.closing_names.put((1, id), kept)
    db.names.put(id, "Zed")
  })

  expect may_keep == (at == closing and kept == name)
}

test "a name that's been kept is never replaced or removed" {
  var before = sample_state()
  before.closing_names.insert((1, "cy"), "Cyril")
  var after = copy before, tx = saved_state.fake_tx("cy", closing)
  if each(true, false) {
    after.closing_names.put((1, "cy"), "Cy")
  } else {
    after.closing_names.remove((1, "cy"))
  }

  saved_state.run_rules(before, after, edit tx)
  expect tx.broken_rule?.text() == "a closed season keeps its names"
}

test "closing doesn't move once anyone has declared" {
  moved = Season { name: "Summer", closes_at: closing + each(-1h, 1h) }
  expect not is_allowed("ann", :organizer, db => db.seasons.put(1, moved))
}

// ## Entering and declaring

test "growers enter themselves, and stay entered" {
  expect not is_allowed("ann", :organizer, db => db.entries.put((1, "gus"), entry))
  expect not is_allowed("di", db => db.entries.remove((1, "di")))
  expect not is_allowed("di", db => db.entries.put((2, "di"), entry))
}

test "an organizer doesn't enter" {
  role = each(Role.grower, Role.steward, Role.organizer)
  expect is_allowed("gus", role, db => db.entries.put((1, "gus"), entry))
    == (role is not :organizer)
}

test "whoever has ruled in a season doesn't enter it" {
  var before = sample_state(), tx = saved_state.fake_tx("olga", in_season)
  before.attempts.put((1, "di", 1), ruled_by("olga", protested(weighed_by("sam"), "ann")))
  var after = copy before
  after.entries.put((1, "olga"), entry)
  saved_state.run_rules(before, after, edit tx)
  expect tx.broken_rule?.text() == "whoever has ruled in a season doesn't enter it"
}

test "an entrant of the open season isn't made an organizer" {
  (role, at) = (each(Role.steward, Role.organizer), each(in_season, closing))
  var sample = sample_state(), tx = saved_state.fake_tx("olga", at, Role.organizer.rank())
  gus = members.add_account(edit tx, "gus", members.no_password(), database)
  sample.entries.insert((1, gus.id), entry)
  members.set_role(edit tx, gus.id, role.rank(), members.allowed_by_app(), database)
  saved_state.run_rules(sample, sample, edit tx)
  expect (tx.broken_rule is none) == (role is :steward or at == closing)
}

test "nobody gets a fourth attempt" {
  expect not may_put(
    "cy",
    each(Role.grower, Role.organizer),
    (1, "cy", each(0, 4)),
    just_declared(),
  )
}

test "only the grower declares their attempt" {
  expect may_put("ann", :grower, (1, "ann", 2), just_declared())
  expect not may_put("sam", :organizer, (1, "ann", 2), just_declared())
  expect not may_put("gus", :grower, (1, "gus", 1), just_declared())
}

test "an attempt is declared after the last was weighed" {
  expect not may_put("bo", :grower, (1, "bo", 2), just_declared())
  expect not may_put("ann", :grower, (1, "ann", 3), just_declared())
}

test "a declaration is never withdrawn" {
  expect not is_allowed(each("bo", "sam"), :organizer, db => db.attempts.remove((1, "bo", 1)))
  rewritten = Attempt { declaration: Declaration { variety: "Big Zac", at: in_season } }
  expect not may_put("bo", :grower, (1, "bo", 1), rewritten)
}

// ## Weighing

test "only a steward other than the grower enters a weight" {
  expect may_put("ann", each(Role.steward, Role.organizer), (1, "bo", 1), just_weighed_by("ann"))
  expect not may_put("ann", :grower, (1, "bo", 1), just_weighed_by("ann"))
  expect not may_put("ann", :steward, (1, "bo", 1), just_weighed_by("sam"))
  expect not may_put("bo", :organizer, (1, "bo", 1), just_weighed_by(each("bo", "sam")))
  both_at_once = Attempt { ..just_declared(), weighing: just_weighed_by("sam").weighing }
  expect not may_put("di", :steward, (1, "di", 1), both_at_once)
}

test "a weighing stays on record" {
  expect not may_put("sam", :organizer, (1, "ann", 1), weighed_by("sam", 901))
  expect not may_put("sam", :organizer, (1, "ann", 1), declared)
}

test "a weight is corrected once at most, and promptly" {
  correction = corrected(weighed_by("sam"), 960)
  expect may_put("sam", :steward, each((1, "ann", 1), (1, "cy", 3)), correction)
  expect not may_put("sam", :grower, (1, "ann", 1), correction)
  expect not may_put("bo", :organizer, (1, "ann", 1), correction)
  expect not may_put("sam", :steward, each((1, "ed", 1), (1, "cy", 2)), correction)
  expect not may_put("sam", :steward, (1, "bo", 1), corrected(just_weighed_by("sam")))
  expect not may_put("sam", :steward, (1, "ed", 1), weighed_by("sam"))
  late = corrected(weighed_by("sam", at: in_season - 1h))
  expect not may_put("sam", :steward, (1, "flo", 1), late)
}

// ## Protests

test "a new weighing can be protested, and an older one never can" {
  older = Attempt {
    ..declared,
    weighing: Weighing { grams: 900, steward_id: "sam", at: in_season },
  }

  expect not may_put("sam", :steward, (1, "bo", 1), older)
  expect not may_change("ann", :grower, older, protested(older, "ann"))
  expect not may_change("sam", :steward, older, just_weighed_by("sam"))
}

fn protested(attempt: Attempt, by: Str, at: Moment = in_season) -> Attempt {
  grams = attempt.grams() else 0
  Attempt { ..attempt, protest: Protest { protester_id: by, grams, reason: "Too heavy", at } }
}

// Returns whether the rules let this person change an attempt that's saved as `was`. It's Di's only
// one, unless there's another key.
fn may_change(
  user_id: Str,
  role: Role,
  was: Attempt,
  changed: Attempt,
  key: AttemptKey = (1, "di", 1),
  at: Moment = in_season,
) -> Bool {
  var before = sample_state(), tx = saved_state.fake_tx(user_id, at, role.rank())
  before.attempts.put(key, was)
  var after = copy before
  after.attempts.put(key, changed)
  saved_state.run_rules(before, after, edit tx)
  tx.broken_rule is none
}

test "only an entrant protests, and only a latest weight that's fresh" {
  fresh = weighed_by("sam")
  expect may_change("ann", :grower, fresh, protested(fresh, "ann", closing), at: closing)
  expect not may_change("gus", :organizer, fresh, protested(fresh, "gus"))
  expect not may_change("bo", :grower, fresh, protested(fresh, "ann"))
  expect not may_change("ann", :grower, declared, protested(declared, "ann"))
  expect not may_change("ann", :grower, fresh, protested(fresh, "ann"), key: (1, "cy", 2))
  misquoted = Attempt { ..fresh, protest: protested(weighed_by("sam", 901), "ann").protest }
  expect not may_change("ann", :grower, fresh, misquoted)

  (was, since) =
    each((weighed_by("sam"), in_season - 10m), (corrected(weighed_by("sam")), in_season))
  at = since + each(24h - 1ms, 24h)
  expect may_change("ann", :grower, was, protested(was, "ann", at), at: at) == (at < since + 24h)
}

test "nobody protests a third rival's weight in a season" {
  third = each("ann", "flo")
  is_accepted = is_allowed("ann", db => {
    for key in [(1, Text("cy"), 3), (1, "ed", 1), (1, third, 1)] {
      _ = db.attempts.update(key, saved => { saved.protest = protested(saved, "ann").protest })
    }
  })

  expect is_accepted == (third == "ann")
}

fn replied_to(attempt: Attempt, at: Moment = in_season, text: Remark = "It's right") -> Attempt {
  Attempt {
    ..attempt,
    protest: attempt.protest.map(it => Protest { ..it, reply: Reply { text, at } }),
  }
}

test "only the grower replies, and only to a rival's open protest" {
  (open, own) = (protested(weighed_by("sam"), "ann"), protested(weighed_by("sam"), "di"))
  expect not may_change("ann", :organizer, open, replied_to(open))
  expect not may_change("di", :grower, own, replied_to(own))
  expect not may_change("cy", :grower, open, replied_to(open), key: (1, "cy", 2))
  expect not may_change("di", :grower, replied_to(open), each(open, replied_to(open, text: "No")))
  at = in_season + each(72h - 1ms, 72h)
  expect may_change("di", :grower, open, replied_to(open, at), at: at) == (at < in_season + 72h)
}

fn ruled_by(organizer_id: Str, attempt: Attempt, at: Moment = in_season) -> Attempt {
  ruling = Ruling { new_grams: 1_600, organizer_id, reason: "A slip", at }
  Attempt { ..attempt, protest: attempt.protest.map(it => Protest { ..it, ruling }) }
}

test "only an organizer who hasn't entered rules, and only on an open protest" {
  open = protested(weighed_by("sam"), "ann")
  expect not may_change("olga", each(Role.grower, Role.steward), open, ruled_by("olga", open))
  expect not may_change("bo", :organizer, open, ruled_by("bo", open))
  expect not may_change("olga", :organizer, open, ruled_by("pat", open))
  expect not may_change("olga", :organizer, weighed_by("sam"), ruled_by("olga", open))
  expect not may_change("olga", :organizer, open, ruled_by("olga", open), key: (1, "cy", 2))
  at = in_season + each(72h - 1ms, 72h)
  expect may_change("olga", :organizer, open, ruled_by("olga", open, at), at: at)
    == (at < in_season + 72h)
}

test "nothing follows a ruling" {
  open = protested(weighed_by("sam"), "ann")
  ruled = ruled_by("olga", open)
  expect not may_change("pat", :organizer, ruled, each(open, ruled_by("pat", open)))
  expect not may_change("sam", :steward, ruled, corrected(ruled))
  expect not may_change("di", :grower, ruled, replied_to(ruled))
}

test "a protest stays on record" {
  was = protested(weighed_by("sam"), "ann")
  var reworded = copy was
  if edit reworded.protest is some(protest) { protest.reason = "Too light" }
  expect not may_change("ann", :organizer, was, each(weighed_by("sam"), reworded))
  expect not may_change("bo", :grower, was, protested(was, "bo"))
  expect may_change("sam", :steward, was, corrected(was))
}

// ## Times

// Returns how far from the time of the change something is dated.
fn each_offset() -> Duration { each(24h, -10m, 1ms, -1ms, 0s) }

test "a declaration is saved with the time at which it was made" {
  at = in_season + each_offset()
  expect may_put("di", :grower, (1, "di", 1), just_declared(at)) == (at == in_season)
}

test "a weighing is saved with the time at which it was made" {
  at = in_season + each_offset()
  expect may_put("sam", :steward, (1, "bo", 1), weighed_by("sam", at: at)) == (at == in_season)
}

test "a correction is saved with the time at which it was made" {
  at = in_season + each_offset()
  dated = Attempt { ..weighed_by("sam"), correction: Correction { grams: 950, at } }
  expect may_put("sam", :steward, (1, "ann", 1), dated) == (at == in_season)
}

test "a protest is saved with the time at which it was made" {
  at = in_season + each_offset()
  expect may_put("bo", :grower, (1, "ann", 1), protested(weighed_by("sam"), "bo", at))
    == (at == in_season)
}

test "a reply is saved with the time at which it was made" {
  (open, at) = (protested(weighed_by("sam"), "ann"), in_season + each_offset())
  expect may_change("di", :grower, open, replied_to(open, at)) == (at == in_season)
}

test "a ruling is saved with the time at which it was made" {
  (open, at) = (protested(weighed_by("sam"), "ann"), in_season + each_offset())
  expect may_change("olga", :organizer, open, ruled_by("olga", open, at)) == (at == in_season)
}

// ## All the rows

// Returns whether a server would start on the sample, once something outside the rules has edited
// it.
fn may_start(make_edit: fn(edit State)) -> Bool {
  var saved = sample_state()
  make_edit(edit saved)
  rules.attempts_are_in_order(State {}, saved)
}

test "saved attempts that the board would miss are refused" {
  expect may_start(db => db.attempts.put((1, "ann", 2), declared))
  missed = each((1, "ann", 3), (1, "cy", 4), (1, "di", 0), (1, "gus", 1), (2, "ann", 1))
  expect not may_start(db => db.attempts.put(missed, declared))
}
