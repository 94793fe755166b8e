import server/scenarios { Checkpoint, checkpoint, last_as_reply, set_peer, wait }
import ./helpers/accounts { steward }
import ./helpers/inbox { mail_to }
import ./helpers/moves { declaring, enter_latest, entered, weigh_in }
import ./helpers/open_season { play_a_season }

with scenarios

fn mail_count(since: Checkpoint, name: Str) -> Int { mail_to(name, since).size }

test "a declaration is mailed to the other stewards, and to nobody else" {
  play_a_season(() => {
    (sam, _, _) = (steward("Sam"), steward("Tess"), entered("Ann"))
    enter_latest(sam)
    since = checkpoint()
    sam.send(declaring(sam))
    wait(1m)
    expect ["admin", "tess", "sam", "ann"].map(name => mail_count(since, name)) == [1, 1, 0, 0]
    text = last_as_reply(since.outgoing_calls("MAIL tess@example.com")).body
    expect text.starts_with("Sam has declared attempt 1.")
    expect text.contains("https://app.example/scale")
  })
}

test "after an outage, mail goes out only for the attempts that are still waiting" {
  play_a_season(() => {
    (sam, ann, bo) = (steward("Sam"), entered("Ann"), entered("Bo"))
    set_peer("smtp", :down)
    weigh_in(sam, ann, [900])
    bo.send(declaring(bo))
    wait(1m)
    since = checkpoint()
    set_peer("smtp", :ok)
    wait(30m)
    expect mail_count(since, "sam") == 1
    expect last_as_reply(since.outgoing_calls("MAIL sam@example.com")).body.starts_with("Bo has")
  })
}
