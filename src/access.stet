// Who may do what. The mutations ask here, and don't test the caller themselves. Everyone who is
// signed in may read the whole contest.
import calls
import server/backend { Tx }
import ./roles { Role }

pub fn check_organizer(tx: Tx) {
  if tx.role < Role.admin.rank() { fail calls.forbidden("Only an organizer can do that.") }
}
