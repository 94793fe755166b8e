import server/access_test { Customer }
import server/scenarios { Reply, TestClient, anonymous, checkpoint, wait }
import server/two_worlds
import ./account
import ./helpers/accounts { invited, joined, signed_in }
import ./helpers/inbox { mailed_code }
import ./helpers/moves {
  declaring, enter_latest, entered, latest_attempt, protesting, replying, ruling, weigh_in,
}
import ./helpers/open_season { play_a_season }
import ./main { play }
import ./people
import ./weighing
import ./board
import ./reset

// This fails if a user can change what's another's, or use what's only for a higher role. It finds
// each export by itself. The contest is there for everyone to read, so its queries are listed.
test "each route keeps users apart" with scenarios {
  set_time_limit(5m)
  access_test.run(play_a_season, set_up_users, [
    :shared("/_calls/account/join"),
    :shared("/_calls/reset/*"),
    :shared("/_calls/seasons/list"),
    :shared("/_calls/board/*"),
    :shared("/_calls/prizes/of_season"),

    // Any entrant may protest any weight in their season.
    :shared("/_calls/protests/offer"),
    :shared("/_calls/protests/protest"),
    :shared("/_calls/stewards/for_me"),
  ])
}

// This plays a scene twice, changing only the address, and fails if any route then sends an
// outsider something different.
test "only organizers can tell what someone's email address is" with scenarios {
  set_time_limit(5m)
  two_worlds.run(play, worlds => {
    (organizer, (bo, _), (sam, _)) = (signed_in("admin"), invited("bo"), invited("sam", :steward))
    _ = worlds.secretly_either(
      owner: organizer,
      outsiders: [bo, sam, anonymous()],
      () => organizer.post_call(Server.people.invite("Ann", "ann@example.com", :steward)),
      () => organizer.post_call(Server.people.invite("Ann", "amy@example.com", :steward)),
    )
  })
}

// Someone who is only invited is on no board and in no list of stewards, so this has Ann take part.
test "a steward's address stays hidden while they compete and weigh" with scenarios {
  set_time_limit(5m)
  two_worlds.run(play_a_season, worlds => {
    (organizer, (bo, _), (sam, _)) = (signed_in("admin"), invited("bo"), invited("sam", :steward))
    enter_latest(bo)
    _ = worlds.secretly_either(
      owner: organizer,
      outsiders: [copy bo, copy sam, anonymous()],
      () => ann_takes_part("ann", organizer, bo, sam),
      () => ann_takes_part("amy", organizer, bo, sam),
    )

    // The test wouldn't hit on this refusal by itself, and it's the one that names a steward.
    expect sam.send(Server.weighing.weigh(latest_attempt(bo), 1)) fails e and e.kind is :forbidden
  })
}

fn ann_takes_part(
  mailbox: Str,
  organizer: TestClient,
  rival: TestClient,
  steward: TestClient,
) -> Reply {
  since = checkpoint()
  invitation = organizer.post_call(Server.people.invite("Ann", "{mailbox}@example.com", :steward))
  anonymous().send(Server.reset.set_password(mailed_code(mailbox, since), "a-password"))
  ann = signed_in(mailbox)
  enter_latest(ann)
  weigh_in(ann, rival, [800])
  weigh_in(steward, ann, [900])
  ann.send(declaring(ann))

  // The outsiders try the passwords that they've seen, and would otherwise sign in as her.
  ann.send(Server.account.change_password("a-password", "only-ann-knows"))
  invitation
}

// The test of each route finds no ids to try for a leaver, so this tries theirs by hand.
test "a disabled steward's session reads and changes nothing, and they get no mail" with scenarios {
  play_a_season(() => {
    ((sam, sam_id), ann, bo) = (invited("sam", :steward), entered("ann"), entered("bo"))
    enter_latest(sam)
    weigh_in(sam, ann, [900])
    (correcting, own_attempt) = (Server.weighing.correct(latest_attempt(ann), 1), declaring(sam))
    signed_in("admin").send(Server.people.set_disabled(sam_id, true))
    since = checkpoint()
    bo.send(declaring(bo))

    statuses = [
      sam.post_call(correcting).status(),
      sam.post_call(own_attempt).status(),
      sam.post_call(Server.weighing.weigh(latest_attempt(bo), 1)).status(),
      sam.post_call(Server.weighing.desk()).status(),
      sam.post_call(Server.board.of_season(1)).status(),
    ]
    expect statuses == [401, 401, 401, 401, 401]
    wait(1m)
    expect ["sam", "admin"].map(it => since.outgoing_calls("MAIL {it}@example.com").size) == [0, 1]
  })
}

const only_for_organizers =
  "/_calls/people/* /_calls/rulings/* /_calls/seasons/* except /_calls/seasons/list"

// This is called for each of two users, on one server.
fn set_up_users(name: Str) -> Customer {
  (grower, signed_out, organizer) = (joined(name), joined("old-{name}"), signed_in("admin"))
  enter_latest(grower)
  expect signed_out.post("/_calls/sign_out", "").status() == 204

  // The test knows a user's data by their name. Stewards serve every grower, so they get numbers.
  number = access_test.names.find(name) else panic("the test uses those names")
  (steward, _) = invited("steward{number}", :steward)
  (leaver, leaver_id) = invited("leaver{number}", :steward)

  // An entrant can't be made an organizer, so this shows the test a promotion that works.
  organizer.send(Server.people.set_role(invited("deputy{number}").1, :organizer))

  weigh_in(steward, grower, [9_000])
  steward.send(Server.weighing.correct(latest_attempt(grower), 900))
  (rival, _) = invited("rival{number}")
  enter_latest(rival)
  rival.send(protesting(grower))
  grower.send(replying(grower))
  grower.send(declaring(grower))
  weigh_in(steward, rival, [800])
  grower.send(protesting(rival))
  organizer.send(ruling(rival, 950))
  Customer {
    people: [grower],
    staff: [copy organizer, copy steward],
    staff_only: [
      "/_calls/people/*", "/_calls/seasons/open", "/_calls/seasons/update", "/_calls/weighing/*",
      "/_calls/rulings/*",
    ],
    refused: [(signed_out, "/_calls/account/me"), (steward, only_for_organizers)],
    leavers: [(leaver, organizer.new_call(Server.people.set_disabled(leaver_id, true)))],
  }
}
