// Tells people what has happened to a weight, since the time to protest it, reply or rule is short.
import json { Json }
import time
import unicode
import server/backend { Tx }
import server/jobs
import server/members { Member }
import ../share/contest { grams_text }
import ./access
import ./attempt { Attempt, AttemptId, Protest }
import ./mail_settings
import ./member_mail
import ./season_names { name_in }
import ./state { State, database }

// The first three go to the grower, and `ruling_wanted` to an organizer.
pub type Event = weighed | corrected | protested | ruling_wanted | ruled

// Mail that's waiting is saved in this shape, so it spells out its AttemptId.
data Notice { recipient_id: Text, event: Event, season: Int, grower_id: Text, number: Int }
Notice is Json { is_saved = true }

data Notices {}

Notices is jobs.Queue {
  name = "weight_notices"
  Value = Notice
}

// ## Queueing
// Call each of these in the change that saves what it tells of.

pub fn tell_grower(edit tx: Tx, id: AttemptId, event: Event) {
  tell(edit tx, id.grower_id, id, event)
}

pub fn announce_protest(db: State, edit tx: Tx, id: AttemptId) {
  if tx.user_id != id.grower_id { tell_grower(edit tx, id, :protested) }
  for member in tx.members.list().items.filter(it => could_rule(db, it, id.season)) {
    tell(edit tx, member.id, id, :ruling_wanted)
  }
}

pub fn announce_ruling(edit tx: Tx, id: AttemptId, protester_id: Str) {
  tell_grower(edit tx, id, :ruled)
  if protester_id != id.grower_id { tell(edit tx, protester_id, id, :ruled) }
}

fn tell(edit tx: Tx, recipient_id: Str, id: AttemptId, event: Event) {
  AttemptId { season, grower_id, number } = id
  Notices {}.add(edit tx, recipient_id, Notice { recipient_id, event, season, grower_id, number })
}

fn could_rule(db: State, member: Member, season: Int) -> Bool {
  access.ruling_refusal(db, season, member.id, member.role) is none
    and not (member.disabled or member.invited)
}

// ## Sending

// Runs until the server stops.
pub fn send_notices() {
  Notices {}.run_calls(database, :one_peer, job => send(job.value))
}

// If this fails, it's called again later. So each mail says how things stand when it goes.
fn send(notice: Notice) {
  recipient = database.members().get(notice.recipient_id) else return
  if recipient.disabled { return }
  is_for_organizer = notice.event is :ruling_wanted
  if is_for_organizer and not could_rule(database.state(), recipient, notice.season) { return }
  site_url = mail_settings.site_url()
  link: Href = if is_for_organizer {
    "{site_url}/protests"
  } else {
    "{site_url}/seasons/{notice.season}"
  }

  lines = lines_of(database.state(), notice, Clock.now())
  member_mail.send(recipient, subject_of(notice.event), "{lines.join("\n")}\n\n{link}\n")
}

table subject_of(event: Event) -> Str {
  :weighed       => "Your tomato has been weighed"
  :corrected     => "Your weight has been corrected"
  :protested     => "A rival has protested your weight"
  :ruling_wanted => "A protest is waiting for a ruling"
  :ruled         => "An organizer has ruled on a protest"
}

fn lines_of(db: State, notice: Notice, now: Moment) -> List<Text> {
  id = AttemptId { season: notice.season, grower_id: notice.grower_id, number: notice.number }
  saved = db.attempts.get(id.key()) else panic("an attempt is never removed")
  is_own = notice.recipient_id == id.grower_id
  whose = if is_own { "your" } else { "{name_in(db, id.season, id.grower_id, now)}'s" }
  season = db.seasons.get(id.season) else panic("a season is never removed")
  which: Text = "{whose} attempt {id.number} in {season.name}"
  match notice.event {
    :weighed | :corrected => weight_lines(db, id, saved, notice.event, which, now)
    :protested | :ruling_wanted => protest_lines(db, id, saved, notice.event, which, now)
    :ruled => ruling_lines(db, id.season, saved, which, now)
  }
}

fn weight_lines(
  db: State,
  id: AttemptId,
  saved: Attempt,
  event: Event,
  which: Str,
  now: Moment,
) -> List<Text> {
  weighing = saved.weighing else panic("it has been weighed")
  steward = name_in(db, id.season, weighing.steward_id, now)
  var told = weighing.grams
  var lines: List<Text> = ["{steward} entered {grams_text(told)} for {which}."]
  if event is :corrected and saved.correction is some(correction) {
    told = correction.grams
    lines = ["{steward} corrected {which} from {grams_text(weighing.grams)} to {grams_text(told)}."]
  }

  if saved.grams() is some(current) and current != told {
    lines.push("It has since been changed to {grams_text(current)}.")
  }

  if saved.protestable_until(now) is some(deadline) and not db.is_given_up(id) {
    lines.push(
      "If that's wrong, press your name on the board and protest before {time_text(deadline)}."
    )
  }

  lines
}

fn protest_lines(
  db: State,
  id: AttemptId,
  saved: Attempt,
  event: Event,
  which: Str,
  now: Moment,
) -> List<Text> {
  protest = protest_of(saved)
  protester = name_in(db, id.season, protest.protester_id, now)
  var lines: List<Text> = [
    "{protester} protested the {grams_text(protest.grams)} of {which}.",
    reason_text(protest.reason),
  ]
  if access.why_not_open(db, id, saved, now) is not none {
    return lines + ["That protest has since ended."]
  }

  lines.push(
    "It lapses, and the figure stands, unless an organizer rules before {time_text(protest.lapses_at())}."
  )
  if event is :protested and protest.reply is none {
    lines.push("While it's open, you can press your name on the board and add one reply.")
  }

  lines
}

fn ruling_lines(db: State, season: Int, saved: Attempt, which: Str, now: Moment) -> List<Text> {
  ruling = protest_of(saved).ruling else panic("it has been ruled on")
  organizer = name_in(db, season, ruling.organizer_id, now)
  weight = grams_text(saved.disputed_grams())
  decision: Text = match ruling.new_grams {
    some(grams) => "{organizer} changed {which} from {weight} to {grams_text(grams)}."
    none => "{organizer} let {weight} stand for {which}."
  }

  [decision, reason_text(ruling.reason)]
}

fn protest_of(saved: Attempt) -> Protest {
  copy (saved.protest else panic("it has been protested"))
}

// It's kept to one line, so that what someone typed can't pass for a line of the app's.
fn reason_text(reason: Str) -> Text { "Their reason: \"{unicode.words(reason).join(" ")}\"" }

const weekdays: List<Text> = [
  "Monday", "Tuesday", "Wednesday", "Thursday", "Friday", "Saturday", "Sunday",
]

// The server doesn't know the reader's time zone. This rounds down, so that nobody is too late.
fn time_text(at: Moment) -> Text {
  (day, clock) = (time.date(at), time.time_of_day(at))
  "{weekdays[day.weekday() - 1]} {day} at {clock.hour.zero_pad(2)}:{clock.minute.zero_pad(2)} UTC"
}
