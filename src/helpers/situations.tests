// Brings a scene to a point that many tests start from. Call these inside `play_a_season`.
import server/scenarios { TestClient, kill, move_clock, start_build }
import ../../share/contest { Grams }
import ../people
import ./accounts { invited, organizer, signed_in, steward }
import ./moves { declaring, enter_latest, entered, protesting, weigh_in }

pub data Club { sam: TestClient, ann: TestClient, bo: TestClient, cy: TestClient }

// Ann leads with an attempt left. Cy is stuck behind her, and Di behind Cy. Bo has given up the
// heaviest weight so far and is waiting for a steward. Ed trails, and Flo hasn't begun. Every
// weight can still be corrected for an hour, and protested for a day.
pub fn mid_season() -> Club {
  club = Club { sam: steward("Sam"), ann: entered("Ann"), bo: entered("Bo"), cy: entered("Cy") }
  weigh_in(club.sam, club.cy, [1_100, 1_480, 1_250])
  weigh_in(club.sam, entered("Di"), [700, 990, 400])
  weigh_in(club.sam, entered("Ed"), [900])
  weigh_in(club.sam, club.bo, [1_720])
  weigh_in(club.sam, club.ann, [1_020, 1_600])
  club.bo.send(declaring(club.bo, "Domingo"))
  _ = entered("Flo")
  club
}

pub data Dispute { sam: TestClient, olga: TestClient, ann: TestClient, bob: TestClient }

// Sam has just entered 1,500 g for Ann and this for Bob, and Ann has protested his.
pub fn protested_at(grams: Grams) -> Dispute {
  (sam, olga, ann, bob) = (steward("Sam"), organizer("Olga"), entered("Ann"), entered("Bob"))
  weigh_in(sam, ann, [1_500])
  weigh_in(sam, bob, [grams])
  ann.send(protesting(bob))
  Dispute { sam, olga, ann, bob }
}

// Returns an organizer who has entered `play_a_season`'s season, as in data from such a release.
// The only way to save that now is to promote her after closing, and then set the clock back.
pub fn organizer_who_entered() -> TestClient {
  ((olga, olga_id), organizer) = (invited("Olga"), signed_in("admin"))
  enter_latest(olga)
  move_clock(241h)
  organizer.send(Server.people.set_role(olga_id, :organizer))
  kill()
  move_clock(-241h)
  start_build(1, [])
  olga
}
