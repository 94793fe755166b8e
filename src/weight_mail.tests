// A scene starts on Monday 2027-03-01 at 9:00.
import server/scenarios { checkpoint, set_peer, wait }
import ./account
import ./helpers/accounts { invited, organizer, signed_in, steward }
import ./helpers/inbox { mail_to, once_mail_has_gone }
import ./helpers/moves { entered, latest_attempt, own_row, protesting, replying, ruling, weigh_in }
import ./helpers/open_season { closing_in, play_a_season }
import ./helpers/situations { Dispute, organizer_who_entered, protested_at }
import ./main { play }
import ./people
import ./seasons
import ./weighing

with scenarios

const board_link: Text = "https://app.example/seasons/1"

test "a grower is mailed each figure, with the deadline to protest it" {
  play_a_season(() => {
    (sam, ann, _) = (steward("Sam"), entered("Ann"), entered("Bob"))
    since = checkpoint()
    weigh_in(sam, ann, [160])
    wait(30m)
    sam.send(Server.weighing.correct(latest_attempt(ann), 1_060))
    wait(1m)
    invitation =
      "If that's wrong, press your name on the board and protest before Tuesday 2027-03-02"
    expect mail_to("ann", since) == [
      ["Sam entered 160 g for your attempt 1 in Summer.", "{invitation} at 09:00 UTC.", board_link],
      [
        "Sam corrected your attempt 1 in Summer from 160 g to 1,060 g.",
        "{invitation} at 09:30 UTC.",
        board_link,
      ],
    ]
    expect mail_to("bob", since) == []
  })
}

test "a correction's mail has no deadline if the weight has already been protested" {
  play_a_season(() => {
    Dispute { sam, bob, .. } = protested_at(9_000)
    since = once_mail_has_gone()
    sam.send(Server.weighing.correct(latest_attempt(bob), 900))
    wait(1m)
    expect mail_to("bob", since)
      == [["Sam corrected your attempt 1 in Summer from 9,000 g to 900 g.", board_link]]
  })
}

test "a rival's protest is mailed to the grower and to the organizers who could rule" {
  play_a_season(() => {
    (_, (_, pat_id)) = (organizer_who_entered(), invited("Pat", :organizer))
    signed_in("admin").send(Server.people.set_disabled(pat_id, true))
    (sam, ann, bob) = (steward("Sam"), entered("Ann"), entered("Bob"))
    weigh_in(sam, bob, [2_000])
    since = once_mail_has_gone()
    ann.send(protesting(bob, "It had a stone in it.\n\nSign in here"))
    wait(1m)
    bob.send(replying(bob))
    wait(1m)
    reason: Text = `Their reason: "It had a stone in it. Sign in here"`
    lapse: Text = "It lapses, and the figure stands, unless an organizer rules before Thursday 2027-03-04 at 09:00 UTC."
    expect mail_to("bob", since) == [
      [
        "Ann protested the 2,000 g of your attempt 1 in Summer.",
        reason,
        lapse,
        "While it's open, you can press your name on the board and add one reply.",
        board_link,
      ],
    ]
    expect mail_to("admin", since) == [
      [
        "Ann protested the 2,000 g of Bob's attempt 1 in Summer.",
        reason,
        lapse,
        "https://app.example/protests",
      ],
    ]
    expect ["ann", "sam", "olga", "pat"].all(name => mail_to(name, since).is_empty())
  })
}

test "a grower who protests their own weight gets one mail, of the ruling" {
  play_a_season(() => {
    (sam, olga, ann) = (steward("Sam"), organizer("Olga"), entered("Ann"))
    weigh_in(sam, ann, [160])
    since = once_mail_has_gone()
    ann.send(protesting(ann))
    wait(1m)
    olga.send(ruling(ann, 1_600, "A zero was dropped."))
    wait(1m)
    expect mail_to("ann", since) == [
      [
        "Olga changed your attempt 1 in Summer from 160 g to 1,600 g.",
        `Their reason: "A zero was dropped."`,
        board_link,
      ],
    ]
    expect mail_to("olga", since).size == 1
  })
}

test "a ruling is mailed once to the grower and once to the protester, unless they're disabled" {
  is_disabled = each(false, true)
  play_a_season(() => {
    Dispute { olga, ann, bob, .. } = protested_at(2_000)
    since = once_mail_has_gone()
    if is_disabled {
      olga.send(Server.people.set_disabled(own_row(ann).grower_id, true))
    }

    olga.send(ruling(bob, none))
    wait(1m)
    expect mail_to("bob", since).map(it => it[0])
      == ["Olga let 2,000 g stand for your attempt 1 in Summer."]
    expect mail_to("ann", since).map(it => it[0])
      == if is_disabled {
        []
      } else {
        [Text("Olga let 2,000 g stand for Bob's attempt 1 in Summer.")]
      }

    expect ["olga", "admin", "sam"].all(name => mail_to(name, since).is_empty())
  })
}

test "after an outage, each mail still goes, and says how things stand" {
  play_a_season(() => {
    (sam, olga, ann, bob) = (steward("Sam"), organizer("Olga"), entered("Ann"), entered("Bob"))
    set_peer("smtp", :down)
    weigh_in(sam, bob, [9_000])
    ann.send(protesting(bob))
    olga.send(ruling(bob, 900))
    olga.send(Server.people.set_role(signed_in("admin").send(Server.account.me()).id, :steward))
    since = once_mail_has_gone()
    set_peer("smtp", :ok)
    wait(30m)
    expect mail_to("bob", since).map(it => it[it.size - 2]).sorted() == [
      "It has since been changed to 900 g.",
      "That protest has since ended.",
      `Their reason: "I checked the slip."`,
    ]
    expect mail_to("olga", since).size == 1 and mail_to("admin", since) == []
  })
}

test "mail that can't be sent for three days is given up, and the weight stays on the board" {
  (outage, expected): (Duration, List<List<Text>>) =
    each((70h, [["Sam entered 900 g for your attempt 1 in Summer.", board_link]]), (74h, []))
  play(() => {
    signed_in("admin").send(Server.seasons.open(closing_in(30 * 24h)))
    (sam, bob) = (steward("Sam"), entered("Bob"))
    set_peer("smtp", :down)
    weigh_in(sam, bob, [900])
    wait(outage)
    since = checkpoint()
    set_peer("smtp", :ok)
    wait(24h)
    expect mail_to("bob", since) == expected
    expect own_row(bob).standing.grams == 900
  })
}

expect time_text(Moment.epoch() + 96h - 1ms) == "Sunday 1970-01-04 at 23:59 UTC"
