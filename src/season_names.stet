// The names that a season shows. Nothing runs at closing, and the server may even be down then. So
// a name is saved for a closed season only when its owner first gives it up.
import ./account
import ./ledger
import ./state { State }

// Returns the person's current name while the season is open, and then the one they had at closing.
// An organizer whose first part in it came later has the name that they had at that ruling.
pub fn name_in(db: State, season: Int, user_id: Str, now: Moment) -> Text {
  claim result == ledger.name(db, season, user_id, now)

  if db.closing_names.get((season, user_id)) is some(kept) and not db.is_open(season, now) {
    return kept
  }

  account.name_of(db, user_id)
}

// Call this before changing or removing someone's name.
pub fn keep_in_closed_seasons(edit db: State, user_id: Str, now: Moment) {
  claim identical(db, State { ..old db, closing_names: db.closing_names })
  claim every key: (Int, Text) {
    if key.1 == user_id and is_unkept(old db, key.0, user_id, now) {
      db.closing_names.row(key) == account.name_of(old db, user_id)
    } else {
      db.closing_names.row(key) == (old db).closing_names.row(key)
    }
  }

  name = account.name_of(db, user_id)
  unkept = db.seasons.all().keys().filter(season => is_unkept(db, season, user_id, now))
  for done, season in unkept {
    invariant every key: (Int, Text) {
      is_done = key.1 == user_id and unkept[..done].has(key.0)
      db.closing_names.row(key)
        == if is_done { some(name) } else { (old db).closing_names.row(key) }
    }

    db.closing_names.put((season, user_id), name)
  }
}

// Whether the season has closed, and still shows this person by their current name.
fn is_unkept(db: State, season: Int, user_id: Str, now: Moment) -> Bool {
  db.seasons.get(season)?.is_open(now) == false
    and db.took_part(season, user_id)
    and not db.closing_names.has((season, user_id))
}
