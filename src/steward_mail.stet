// Tells the stewards of each declaration, since an attempt that none of them notices becomes a
// zero.
import json { Json }
import server/backend { Tx }
import server/jobs
import ./account
import ./attempt { AttemptId }
import ./mail_settings
import ./member_mail
import ./state { database }
import ./stewards

// Mail that's waiting is saved in this shape, so it spells out its AttemptId.
data Notice { steward_id: Text, season: Int, grower_id: Text, number: Int }
Notice is Json { is_saved = true }

data Notices {}

Notices is jobs.Queue {
  name = "steward_notices"
  Value = Notice
}

// Call this in the change that saves the declaration.
pub fn announce(edit tx: Tx, id: AttemptId) {
  AttemptId { season, grower_id, number } = id
  for member in tx.members.list().items.filter(it => stewards.can_weigh_for(it, grower_id)) {
    Notices {}.add(edit tx, member.id, Notice { steward_id: member.id, season, grower_id, number })
  }
}

// Runs until the server stops.
pub fn send_notices() {
  Notices {}.run_calls(database, :one_peer, job => send(job.value))
}

// If this fails, it's called again later. By then the mail may no longer be wanted.
fn send(notice: Notice) {
  steward = database.members().get(notice.steward_id) else return
  if not (stewards.can_weigh_for(steward, notice.grower_id) and is_waiting(notice)) { return }
  member_mail.send(steward, "A tomato is waiting to be weighed", text_of(notice))
}

fn is_waiting(notice: Notice) -> Bool {
  db = database.state()
  declared = db.attempts.get((notice.season, notice.grower_id, notice.number)) else return false
  declared.weighing is none and db.seasons.get(notice.season)?.is_open(Clock.now()) == true
}

fn text_of(notice: Notice) -> Text {
  grower = account.name_of(database.state(), notice.grower_id)
  link: Href = "{mail_settings.site_url()}/scale"
  """
    {grower} has declared attempt {notice.number}.
    It counts as zero unless a steward weighs it before closing.

    {link}

    """
}
