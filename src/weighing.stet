// What a steward does: entering the weight of a declared attempt, and correcting a slip.
import calls
import server/backend { Now, Tx, User }
import ../share/contest { Grams, correction_window }
import ./access
import ./account
import ./attempt { Attempt, AttemptId, Correction, Weighing }
import ./board { ShownAttempt }
import ./roles { Role }
import ./state { State }
import ./weight_mail

pub data Waiting { key id: AttemptId, grower: Text, attempt: ShownAttempt, refusal: Text? }
pub data Correctable { key id: AttemptId, grower: Text, grams: Int, until: Moment }

// The attempts that are waiting, longest first, and the weights that this steward can still
// correct, newest first. Both are empty unless a season is open.
pub data Desk {
  closes_at: Moment? = none,
  waiting: List<Waiting> = [],
  correctable: List<Correctable> = [],
}

export query desk(user: User, db: State, now: Now) -> Desk {
  access.check_steward(user.role)
  season = db.seasons.size()
  latest = db.seasons.get(season) else return Desk {}
  if not latest.is_open(now) { return Desk {} }

  var found = Desk { closes_at: latest.closes_at }
  for (key, saved) in db.attempts.all().under(season).to_list() {
    id = AttemptId.from_key(key)
    grower = account.name_of(db, id.grower_id)
    match saved.weighing {
      none => {
        refusal = access.weighing_refusal(db, user.id, id, saved)
        attempt = board.shown_attempt(db, id, saved, now)
        found.waiting.push(Waiting { id, grower, attempt, refusal })
      }
      some(weighing) if access.correction_refusal(db, user.id, id, saved, now) is none => {
        until = min(weighing.at + correction_window, latest.closes_at)
        found.correctable.push(Correctable { id, grower, grams: weighing.grams, until })
      }
      else => {}
    }
  }

  found.waiting.sort_by(waiting => waiting.attempt.declared_at)
  found.correctable.sort_by(correctable => -correctable.until.micros())
  found
}

// A declaration never changes and is weighed only once, so its id is all that a steward need have
// seen. A screen that's out of date can't put its weight on a later attempt.
export mutation weigh(edit db: State, edit tx: Tx, id: AttemptId, grams: Grams) {
  // The rules would all hold if every weight were refused, or another were saved in its place.
  claim succeeds
    == (tx.role >= Role.steward.rank()
      and tx.user_id != id.grower_id
      and (old db).seasons.get(id.season)?.is_open(tx.now) == true
      and (old db).attempts.get(id.key()) is some(declared)
      and declared.weighing is none)
  claim if succeeds {
    weighing = Weighing { grams, steward_id: tx.user_id, at: tx.now, allows_protest: true }
    (old db).attempts.get(id.key()) is some(declared)
      and db.attempts.get(id.key()) == Attempt { ..declared, weighing }
  }

  claim if succeeds {
    db.changes_only_attempt(old db, (id.season, id.grower_id, id.number))
  }

  var saved = access.attempt_to_weigh(db, tx, id)
  saved.weighing = Weighing { grams, steward_id: tx.user_id, at: tx.now, allows_protest: true }
  db.attempts.put(id.key(), saved)
  weight_mail.tell_grower(edit tx, id, :weighed)
}

export mutation correct(edit db: State, edit tx: Tx, id: AttemptId, grams: Grams) {
  // The rules would all hold if every correction were refused, and a slip would then decide a
  // season.
  claim succeeds
    == (tx.role >= Role.steward.rank()
      and tx.user_id != id.grower_id
      and (old db).seasons.get(id.season)?.is_open(tx.now) == true
      and (old db).attempts.get(id.key())
        is some(Attempt { weighing: some(first), correction: none, protest, .. })
      and protest?.ruling is none
      and first.steward_id == tx.user_id
      and first.grams != grams
      and tx.now < first.at + 1h
      and (id.number >= 3 or not (old db).attempts.has((id.season, id.grower_id, id.number + 1))))
  claim if succeeds {
    (old db).attempts.get(id.key()) is some(weighed)
      and db.attempts.get(id.key())
        == Attempt { ..weighed, correction: Correction { grams, at: tx.now } }
  }

  claim if succeeds { db.attempts.get(id.key())?.grams() == grams }
  claim if succeeds {
    db.changes_only_attempt(old db, (id.season, id.grower_id, id.number))
  }

  var saved = access.attempt_to_correct(db, tx, id)
  if saved.grams() == grams {
    fail calls.invalid("That's the weight that you entered.", field: "grams")
  }

  saved.correction = Correction { grams, at: tx.now }
  db.attempts.put(id.key(), saved)
  weight_mail.tell_grower(edit tx, id, :corrected)
}
