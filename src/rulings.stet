// What an organizer does about a protest.
import calls { Seen }
import server/backend { Now, Tx, User }
import ../share/contest { Grams, Remark }
import ./access
import ./attempt { Attempt, AttemptId, Protest, Ruling }
import ./board { ShownAttempt }
import ./disputed { Disputed }
import ./ledger
import ./roles { Role }
import ./season_names { name_in }
import ./state { State }
import ./weight_mail

pub data OpenProtest {
  key id: AttemptId,
  season: Text,
  grower: Text,
  grams: Int,
  attempt: ShownAttempt,
}

// Gives the open protests that this organizer could rule on, in any season, soonest to lapse first.
export query docket(user: User, db: State, now: Now) -> List<OpenProtest> {
  access.check_may_list_protests(user.role)
  open_protests(db, user.id, user.role, now)
}

pub fn open_protests(db: State, user_id: Str, rank: Int, now: Moment) -> List<OpenProtest> {
  var found = List<OpenProtest>()
  for (key, saved) in db.attempts.all_by(it => it.unruled).after(now).to_list() {
    id = AttemptId.from_key(key)
    if access.ruling_refusal(db, id.season, user_id, rank) is not none { continue }
    if access.why_not_open(db, id, saved, now) is not none { continue }
    found.push(OpenProtest {
      id,
      season: access.season(db, id.season).name,
      grower: name_in(db, id.season, id.grower_id, now),
      grams: saved.disputed_grams(),
      attempt: board.shown_attempt(db, id, saved, now),
    })
  }

  found
}

// With none for `new_grams`, the figure stands.
export mutation rule(
  edit db: State,
  edit tx: Tx,
  seen: Seen<Disputed>,
  new_grams: Grams?,
  reason: Remark,
) {
  spec id = seen.value.id
  spec user_id = old tx.user_id
  spec rank = (old tx).members.get(user_id)?.role else (old tx).role

  // The rules would all hold if every ruling were refused, and every protest would then lapse.
  claim if (old db).is_valid() {
    succeeds
      == (rank >= Role.organizer.rank()
        and not ledger.has_entered(old db, id.season, user_id)
        and id.number == ledger.attempts_used(old db, id.season, id.grower_id)
        and ledger.is_under_protest(old db, id.season, id.grower_id, old tx.now)
        and not ledger.is_waiting(old db, id.season, id.grower_id)
        and seen.value.grams == ledger.figure(old db, id.season, id.grower_id)
        and new_grams != seen.value.grams)
  }

  claim if succeeds {
    ruling = Ruling { new_grams, organizer_id: user_id, reason, at: old tx.now }
    db.changes_only_attempt(old db, (id.season, id.grower_id, id.number))
      and (old db).attempts.get(id.key()) is some(protested)
      and protested.protest is some(made)
      and db.attempts.get(id.key()) == Attempt { ..protested, protest: Protest { ..made, ruling } }
  }

  claim if succeeds and (old db).is_valid() {
    ledger.figure(db, id.season, id.grower_id) == (new_grams else seen.value.grams)
  }

  saved = access.attempt_to_rule_on(db, tx, seen.value.id)
  grams = disputed.grams_as_seen(seen, saved, _ => {
    "That weight has been corrected, so nothing was ruled. Look again before you decide."
  })

  if new_grams == grams {
    fail calls.invalid(
      "That's the figure that it has. Let it stand, or enter another.",
      field: "grams",
    )
  }

  var protest = copy (saved.protest else panic("its protest is open"))
  protest.ruling = Ruling { new_grams, organizer_id: tx.user_id, reason, at: tx.now }
  db.attempts.put(seen.value.id.key(), Attempt { ..saved, protest })
  weight_mail.announce_ruling(edit tx, seen.value.id, protest.protester_id)
}
