// Who may do what. The mutations ask here, and don't test the caller themselves. Everyone who is
// signed in may read the whole contest.
import calls
import server/backend { Tx }
import ./roles { Role }

pub fn may_weigh(rank: Int) -> Bool { rank >= Role.steward.rank() }
pub fn may_organize(rank: Int) -> Bool { rank >= Role.organizer.rank() }

pub fn check_organizer(tx: Tx) {
  if not may_organize(tx.role) { fail calls.forbidden("Only an organizer can do that.") }
}
