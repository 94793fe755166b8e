// What entrants do about a weight that's in doubt: protesting it, and replying. Nothing takes
// either back.
import calls { Seen }
import server/backend { Now, Tx, User }
import ../share/contest { Remark, grams_text }
import ./access
import ./attempt { Attempt, AttemptId, Protest, Reply }
import ./disputed { Disputed }
import ./ledger
import ./state { State }
import ./weight_mail

// What the viewer may do about one weight.
pub data Offer {
  protest_until: Moment?,     // This is none if they can't protest it.
  rival_protests_left: Int?,  // This is none if it's their own.
  may_reply: Bool,
}

export query offer(user: User, db: State, now: Now, id: AttemptId) -> Offer {
  saved = access.declared(db, id)
  may_protest = access.protest_refusal(db, user.id, id, saved, now) is none
  Offer {
    protest_until: if may_protest { saved.protestable_until(now) } else { none },
    rival_protests_left: if id.grower_id == user.id {
      none
    } else {
      access.rival_protests_left(db, id.season, user.id)
    },
    may_reply: access.reply_refusal(db, user.id, id, saved, now) is none,
  }
}

export mutation protest(edit db: State, edit tx: Tx, seen: Seen<Disputed>, reason: Remark) {
  spec id = seen.value.id
  spec user_id = old tx.user_id

  // The rules would all hold if every protest were refused, and a wrong weight would then stand.
  claim if (old db).is_valid() {
    succeeds
      == (ledger.has_entered(old db, id.season, user_id)
        and id.number == ledger.attempts_used(old db, id.season, id.grower_id)
        and ledger.is_protestable(old db, id.season, id.grower_id, old tx.now)
        and seen.value.grams == ledger.figure(old db, id.season, id.grower_id)
        and (id.grower_id == user_id
          or not ledger.has_protested_two_rivals(old db, id.season, user_id)))
  }

  claim if succeeds {
    db.changes_only_attempt(old db, (id.season, id.grower_id, id.number))
      and (old db).attempts.get(id.key()) is some(weighed)
      and weighed.grams() is some(grams)
      and db.attempts.get(id.key()) == Attempt {
        ..weighed,
        protest: Protest { protester_id: user_id, grams, reason, at: old tx.now },
      }
  }

  // Nobody spends a protest on a figure that they didn't mean.
  claim if succeeds {
    db.attempts.get(id.key())?.protest is some(made) and made.grams == seen.value.grams
  }

  var saved = access.attempt_to_protest(db, tx, seen.value.id)
  grams = disputed.grams_as_seen(seen, saved, current => {
    "That weight has been corrected, and is now {grams_text(current)}, so nothing was protested. Send it again if that's wrong too."
  })

  saved.protest = Protest { protester_id: tx.user_id, grams, reason, at: tx.now }
  db.attempts.put(seen.value.id.key(), saved)
  weight_mail.announce_protest(db, edit tx, seen.value.id)
}

export mutation reply(edit db: State, edit tx: Tx, id: AttemptId, text: Remark) {
  claim if (old db).is_valid() {
    succeeds
      == (tx.user_id == id.grower_id
        and id.number == ledger.attempts_used(old db, id.season, id.grower_id)
        and ledger.is_under_protest(old db, id.season, id.grower_id, tx.now)
        and (old db).attempts.get(id.key())?.protest is some(made)
        and made.protester_id != id.grower_id
        and made.reply is none)
  }

  claim if succeeds {
    db.changes_only_attempt(old db, (id.season, id.grower_id, id.number))
      and (old db).attempts.get(id.key()) is some(protested)
      and protested.protest is some(made)
      and db.attempts.get(id.key())
        == Attempt { ..protested, protest: Protest { ..made, reply: Reply { text, at: tx.now } } }
  }

  var saved = access.attempt_to_reply_for(db, tx, id)
  if edit saved.protest is some(open) { open.reply = Reply { text, at: tx.now } }
  db.attempts.put(id.key(), saved)
}
