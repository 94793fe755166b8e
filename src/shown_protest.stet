// A protest as everyone sees it, with how it ended. Only a ruling is saved as an ending, and the
// others follow from the times.
import ./attempt { Protest }
import ./ledger
import ./season_names { name_in }
import ./state { State }

pub data ShownReply { text: Text, at: Moment }

// `new_grams` is none if the figure was left to stand.
pub data ShownRuling { new_grams: Int?, organizer: Text, reason: Text, at: Moment }

pub type Outcome = open | ruled(ShownRuling) | declared(at: Moment) | lapsed

pub data ShownProtest {
  protester: Text,
  is_own: Bool,  // The grower made it.
  grams: Int,    // The figure as it was when it was protested.
  reason: Text,
  at: Moment,
  lapses_at: Moment,
  reply: ShownReply?,
  outcome: Outcome,
}

// `given_up_at` is the time of the grower's next declaration, if there's been one.
pub fn shown_protest(
  db: State,
  season: Int,
  grower_id: Str,
  saved: Protest,
  given_up_at: Moment?,
  now: Moment,
) -> ShownProtest {
  claim result.shows(db, season, grower_id, saved, given_up_at, now)

  ShownProtest {
    protester: name_in(db, season, saved.protester_id, now),
    is_own: saved.protester_id == grower_id,
    grams: saved.grams,
    reason: saved.reason,
    at: saved.at,
    lapses_at: saved.lapses_at(),
    reply: saved.reply.map(it => ShownReply { text: it.text, at: it.at }),
    outcome: outcome_of(db, season, saved, given_up_at, now),
  }
}

fn outcome_of(
  db: State,
  season: Int,
  saved: Protest,
  given_up_at: Moment?,
  now: Moment,
) -> Outcome {
  if saved.ruling is some(ruling) {
    return :ruled(ShownRuling {
      new_grams: ruling.new_grams,
      organizer: name_in(db, season, ruling.organizer_id, now),
      reason: ruling.reason,
      at: ruling.at,
    })
  }

  match given_up_at {
    some(at) if at < saved.lapses_at() => :declared(at)
    none if now < saved.lapses_at() => :open
    else => :lapsed
  }
}

pub spec fn ShownProtest.shows(
  self,
  db: State,
  season: Int,
  grower_id: Text,
  saved: Protest,
  given_up_at: Moment?,
  now: Moment,
) -> Bool {
  shows_outcome = match @outcome {
    :ruled(shown) => saved.ruling is some(ruling)
      and shown.new_grams == ruling.new_grams
      and shown.organizer == ledger.name(db, season, ruling.organizer_id, now)
      and shown.reason == ruling.reason
      and shown.at == ruling.at
    :open => saved.ruling is none and given_up_at is none and now < saved.at + 72h
    :declared(at) => saved.ruling is none and given_up_at == at and at < saved.at + 72h
    :lapsed => saved.ruling is none and (given_up_at else now) >= saved.at + 72h
  }

  shows_outcome
    and @protester == ledger.name(db, season, saved.protester_id, now)
    and @is_own == (saved.protester_id == grower_id)
    and @grams == saved.grams
    and @reason == saved.reason
    and @at == saved.at
    and @lapses_at == saved.at + 72h
    and @reply?.text == saved.reply?.text
    and @reply?.at == saved.reply?.at
}
