import tasks
import test_tabs { BrowserTab, css }
import server/scenarios { anonymous, becomes_true, kill, start, wait }
import ./account
import ./board
import ./helpers/accounts { joined, signed_in, steward }
import ./helpers/moves {
  declaring, enter_latest, entered, latest_attempt, latest_board, own_row, protesting, weigh_in,
}
import ./helpers/open_season { play_a_season }
import ./helpers/screens { told_to }
import ./helpers/situations { mid_season, organizer_who_entered }
import ./people
import ./weighing

with scenarios

test "a grower is on the board once, with three attempts, however often they enter" {
  play_a_season(() => {
    ann = entered("ann")
    enter_latest(ann)
    expect latest_board(ann).rows.map(row => (row.name, row.attempts_left)) == [("ann", 3)]
  })
}

test "a grower can't declare before entering, or while their last attempt is waiting" {
  play_a_season(() => {
    ann = joined("ann")
    closes_at = latest_board(ann).closes_at
    first = Seen.of(Stake { season: 1, closes_at, attempt_number: 1, grams: 0, best_rival: 0 })
    expect ann.send(Server.entries.declare(first, "")) fails e
      and e.message == "Enter the season before you declare an attempt."
    enter_latest(ann)
    ann.send(Server.entries.declare(first, ""))
    expect ann.send(declaring(ann)) fails e
      and e.message == "Your last attempt has to be weighed before you declare another."
    expect own_row(ann).attempts_left == 2 and own_row(ann).stake is none
  })
}

test "nobody enters or declares after closing, or in a season that doesn't exist" {
  play_a_season(() => {
    (ann, bo) = (entered("ann"), joined("bo"))
    expect bo.send(Server.entries.enter(each(0, 2))) fails e and e.kind is :not_found
    wait(241h)
    closed = "Summer has closed, and its results are final."
    expect ann.send(declaring(ann)) fails e and e.message == closed
    expect bo.send(Server.entries.enter(1)) fails e and e.message == closed
    expect own_row(ann).stake is none
  })
}

test "a visitor can't see the board, enter or declare" {
  play_a_season(() => {
    expect anonymous().send(Server.board.latest()) fails e and e.kind is :signed_out
    expect anonymous().send(Server.board.of_season(1)) fails e and e.kind is :signed_out
    expect anonymous().send(Server.entries.enter(1)) fails e and e.kind is :signed_out
    expect anonymous().send(declaring(entered("ann"))) fails e and e.kind is :signed_out
  })
}

test "the server itself refuses a variety of over 40 characters, and spends no attempt on it" {
  play_a_season(() => {
    ann = entered("Ann")
    weigh_in(steward("Sam"), ann, [900])
    stake = ann.post_call(Server.board.latest()).json_at("rows.0.stake")
    body: Text = "\{\"seen\": {stake}, \"variety\": \"{"é".repeat(41)}\"}"
    refusal = ann.post("/_calls/entries/declare", body)
    expect refusal.status() == 400
      and refusal.text_at("message") == "Keep the variety to 40 characters."
    expect (own_row(ann).standing.grams, own_row(ann).attempts_left) == (900, 2)

    ann.send(declaring(ann, Variety.of("é".repeat(40)) else panic("that's the longest")))
    expect (own_row(ann).standing.grams, own_row(ann).attempts_left) == (0, 1)
  })
}

test "declaring from four devices at once spends one attempt" {
  play_a_season(() => {
    ann = entered("ann")
    call = declaring(ann)
    simulate(only: [], () => {
      replies = tasks.map_index(4, _ => ann.post_call(call))
      expect replies.count(reply => reply.status() == 200) == 1
    })

    expect own_row(ann).attempts_left == 2
  })
}

test "a declaration is saved once, even if the server crashes or its disk fails" {
  set_time_limit(120s)
  play_a_season(() => {
    ann = entered("ann")
    (same_call, call) = (ann.with_header("idempotency-key", "first"), declaring(ann, "Domingo"))
    _ = simulate(() => same_call.post_call(call))
    same_call.send(call)
    kill()
    start([])
    expect own_row(ann).attempts.map(shown => shown.variety) == ["Domingo"]
  })
}

// ## Through the page

fn prospects(tab: BrowserTab) -> Text { tab.texts(css(".prospects")).join("") }

test "a newcomer enters, and declares their first attempt" with test_tabs {
  play_a_season(() => {
    ann = joined("Ann")
    tab = ann.open_tab("/")
    tab.click("Enter this season")
    expect prospects(tab) == "Nobody has a weight, so any tomato would lead."
    tab.click("Declare attempt 1 of 3")
    expect tab.texts(css("dialog dd")) == ["Nothing", "None", "2"]
    expect tab.is_visible("Take it to Organizer.")
    tab.type("Variety (optional)", "Big Zac")
    tab.click("Declare")
    expect prospects(tab).starts_with("Attempt 1 is declared.")
    expect tab.count(css(".own button")) == 0
    expect own_row(ann).attempts[0].variety == "Big Zac"

    // The dialog mustn't come back by itself when she's free to declare again.
    signed_in("admin").send(Server.weighing.weigh(latest_attempt(ann), 900))
    expect becomes_true(5s, () => tab.is_visible("Declare attempt 2 of 3"))
    expect tab.count(css("dialog")) == 0
  })
}

test "the leader is shown what they'd give up, and can think better of it" with test_tabs {
  play_a_season(() => {
    ann = mid_season().ann
    tab = ann.open_tab("/")
    expect tab.texts(css(".own .figure > *")) == ["1,600 g", "1st of 6"]
    expect prospects(tab) == "You lead by 350 g, and 3 rivals could still pass you."
    tab.click("Declare attempt 3 of 3")
    expect tab.texts(css("dialog dd")) == ["1,600 g", "1,250 g", "0"]
    expect tab.is_visible("You're in the lead, and this gives it up.")
    tab.press("enter")
    tab.click("Not yet")
    expect own_row(ann).standing.grams == 1_600 and tab.count(css("dialog")) == 0

    tab.click("Declare attempt 3 of 3")
    tab.click("Give up 1,600 g and declare")
    expect tab.texts(css(".own .figure > *")) == ["0 g"]
  })
}

test "a guess is placed among the rivals, without the weight that it would replace" with test_tabs {
  play_a_season(() => {
    tab = mid_season().ann.open_tab("/")
    for (guess, outcome) in [
      ("1700", "You'd be 1st, and up 100 g."),
      ("1300", "You'd be 1st, and down 300 g."),
      ("900", "You'd be joint 2nd, and down 700 g."),
      ("399", "You'd be 4th, and down 1,201 g."),
      ("0", "You'd have no place."),
    ] {
      tab.type(css(".what-if input"), guess)
      expect tab.texts(css("output")) == [outcome]
    }
  })
}

test "each grower is told their prospects, and then their result" with test_tabs {
  play_a_season(() => {
    _ = mid_season()
    expect told_to(signed_in("Di"))
      == "You have no attempts left. You can only win if a correction or a protest changes a weight."

    wait(24h)
    told = ["Cy", "Di", "Ed"].map(name => told_to(signed_in(name)))
    expect told == [
      "You're stuck with this figure. You can still win if everyone ahead gambles and comes in lighter.",
      "You're stuck with this figure. So is someone ahead of you, which means that you can't win.",
      "It would take 1,601 g to lead.",
    ]

    wait(241h)
    results = ["Ann", "Ed", "Bo", "Flo"].map(name => told_to(signed_in(name)))
    expect results == [
      "You won!",
      "You finished 3rd.",
      "Your last attempt wasn't weighed by closing, so it counted as zero.",
      "You had no weight at closing.",
    ]
    expect not signed_in("Sam").open_tab("/").is_visible("Enter this season")
  })
}

test "joint leaders are told that they share the lead, and then the win" with test_tabs {
  play_a_season(() => {
    sam = steward("Sam")
    weigh_in(sam, entered("Ann"), [900])
    weigh_in(sam, entered("Bo"), [1, 2, 900])
    wait(24h)
    expect told_to(signed_in("Ann"))
      == "You share the lead, and nobody who has entered so far can pass you."
    expect told_to(signed_in("Bo"))
      == "You're stuck with this figure. You share the lead, and 1 rival could still pass you."
    wait(241h)
    expect told_to(signed_in("Bo")) == "You shared the win!"
  })
}

fn expect_hope_in(lead: Str, remedy: Str) {
  expect told_to(signed_in("Ann")) == "{lead} unless {remedy} changes a weight."
  expect told_to(signed_in("Bo"))
    == "You have no attempts left. You can only win if {remedy} changes a weight."
}

test "nobody is told that they're safe, or beaten, while a correction or a protest could undo it"
    with test_tabs {
  play_a_season(() => {
    (sam, ann, bo) = (steward("Sam"), entered("Ann"), entered("Bo"))
    lead = "You lead by 900 g, and nobody who has entered so far can pass you"
    weigh_in(sam, ann, [900])
    wait(24h)
    weigh_in(sam, bo, [1, 2, 0])
    expect_hope_in(lead, "a correction or a protest")
    wait(1h)
    expect_hope_in(lead, "a protest")
    ann.send(protesting(bo))
    wait(71h)
    expect_hope_in(lead, "a protest")
    wait(1h)
    expect told_to(signed_in("Ann")) == "{lead}."
    expect told_to(signed_in("Bo")) == "You're stuck with this figure. A zero can't win."
  })
}

test "a leader is warned while a change to their own weight could cost the lead" with test_tabs {
  play_a_season(() => {
    sam = steward("Sam")
    weigh_in(sam, entered("Bo"), [1, 2, 800])
    wait(24h)
    weigh_in(sam, entered("Ann"), [900])
    expect told_to(signed_in("Ann"))
      .ends_with("can pass you unless a correction or a protest changes a weight.")
    wait(1h)
    expect told_to(signed_in("Ann")).ends_with("can pass you unless a protest changes a weight.")
  })
}

test "a grower isn't told to beat the most that a steward can enter" with test_tabs {
  play_a_season(() => {
    (sam, _, bo) = (steward("Sam"), entered("Ann"), entered("Bo"))
    weigh_in(sam, bo, [19_999])
    expect told_to(signed_in("Ann")) == "It would take 20,000 g to lead."
    weigh_in(sam, bo, [20_000])
    expect told_to(signed_in("Ann")) == "It would take 20,000 g to share the lead."
  })
}

test "nobody is marked as able to pass the most that a steward can enter" with test_tabs {
  play_a_season(() => {
    (sam, ann, bo) = (steward("Sam"), entered("Ann"), entered("Bo"))
    weigh_in(sam, bo, [19_999])
    expect own_row(ann).standing.could_pass
    weigh_in(sam, bo, [20_000])
    expect not own_row(ann).standing.could_pass
    lead = "You lead by 20,000 g, and nobody who has entered so far can pass you"
    expect told_to(signed_in("Bo")) == "{lead} unless a correction or a protest changes a weight."
    wait(24h)
    expect told_to(signed_in("Bo")) == "{lead}."
  })
}

test "a grower who gains the lead while they're confirming is stopped once" with test_tabs {
  play_a_season(() => {
    (sam, ann, bo) = (steward("Sam"), entered("Ann"), entered("Bo"))
    weigh_in(sam, ann, [1_500])
    weigh_in(sam, bo, [1_400])
    tab = bo.open_tab("/")
    tab.click("Declare attempt 2 of 3")
    ann.send(declaring(ann))
    expect becomes_true(5s, () => tab.is_visible("You're in the lead, and this gives it up."))
    wait(1s)
    tab.click("Give up 1,400 g and declare")
    expect tab.has_text(css("dialog"), "changed") and own_row(bo).standing.grams == 1_400
    tab.click("Give up 1,400 g and declare")
    expect own_row(bo).is_waiting
  })
}

test "a declaration spends one attempt, whatever the network does" with test_tabs {
  play_a_season(() => {
    ann = entered("Ann")
    tab = ann.open_tab("/")
    tab.click("Declare attempt 1 of 3")
    tab.set_network(each(:lost_request(1), :lost_reply(1), :repeat(5s)))
    tab.click("Declare")
    wait(45s)
    expect own_row(ann).attempts_left == 2
    expect prospects(tab).starts_with("Attempt 1 is declared.")
    expect not tab.has_text(css("body"), "has to be weighed")
  })
}

test "a dialog that was overtaken by another device doesn't offer the next attempt" with test_tabs {
  play_a_season(() => {
    ann = entered("Ann")
    tab = ann.open_tab("/")
    tab.click("Declare attempt 1 of 3")
    weigh_in(signed_in("admin"), ann, [900])
    expect becomes_true(5s, () => tab.is_visible("Declare attempt 2 of 3"))
    expect tab.count(css("dialog")) == 0
  })
}

test "an organizer who is the only steward is warned before declaring" with test_tabs {
  play_a_season(() => {
    olga = organizer_who_entered()
    olga.send(Server.people.set_role(signed_in("admin").send(Server.account.me()).id, :grower))
    tab = olga.open_tab("/")
    tab.click("Declare attempt 1 of 3")
    expect tab.has_text(css("dialog"), "No steward can weigh yours yet.")
  })
}
