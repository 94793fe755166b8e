import tasks
import test_tabs { css }
import server/scenarios { becomes_true, kill, start, wait }
import ./account { UserName }
import ./entries { Variety }
import ./helpers/accounts { invited, rename_to, signed_in, steward }
import ./helpers/moves {
  declaring, enter_latest, entered, latest_attempt, latest_board, own_row, weigh_in,
}
import ./helpers/open_season { closing_in, play_a_season }
import ./helpers/raw_calls { first_attempt_as_json }
import ./helpers/situations { organizer_who_entered }
import ./people
import ./seasons

with scenarios

test "each attempt wipes out the last, and a fourth is refused until next season" {
  play_a_season(() => {
    (sam, ann) = (steward("sam"), entered("ann"))
    weigh_in(sam, ann, [1_500])
    ann.send(declaring(ann))
    expect own_row(ann).standing.grams == 0
    sam.send(Server.weighing.weigh(latest_attempt(ann), 1_900))
    weigh_in(sam, ann, [700])
    expect own_row(ann).standing.grams == 700 and own_row(ann).stake is none
    enter_latest(ann)
    expect ann.send(declaring(ann)) fails e
      and e.message == "You've used all three attempts. There's no fourth."

    wait(241h)
    signed_in("admin").send(Server.seasons.open(closing_in(24h, "Autumn")))
    enter_latest(ann)
    weigh_in(sam, ann, [400])
    expect own_row(ann).attempts_left == 2
    expect ann.send(Server.board.of_season(1)).rows[0].standing.grams == 700
  })
}

test "a grower can't weigh, and a steward or an organizer can't weigh their own" {
  play_a_season(() => {
    (sam, ann) = (steward("sam"), entered("ann"))
    for official in [copy sam, organizer_who_entered()] {
      enter_latest(official)
      official.send(declaring(official))
      weighing = Server.weighing.weigh(latest_attempt(official), 5_000)
      expect official.send(weighing) fails e and e.message == "Another steward has to weigh yours."
      expect ann.send(weighing) fails e and e.message == "Only a steward can enter a weight."
    }

    expect ann.send(Server.weighing.desk()) fails e and e.kind is :forbidden
    expect sam.send(Server.weighing.desk()).waiting.map(it => it.refusal is none) == [false, true]
  })
}

test "the server itself refuses a weight that's out of range" {
  play_a_season(() => {
    (sam, ann) = (steward("sam"), entered("ann"))
    ann.send(declaring(ann))
    id = first_attempt_as_json(ann)
    statuses = ["-1", "20001", "1.5", "20000"].map(grams => {
      sam.post("/_calls/weighing/weigh", "\{\"id\": {id}, \"grams\": {grams}}").status()
    })

    expect statuses == [400, 400, 400, 200]
  })
}

test "a steward who has lost the role can't weigh or correct" {
  play_a_season(() => {
    ((sam, sam_id), ann, bo) = (invited("sam", :steward), entered("ann"), entered("bo"))
    weigh_in(sam, ann, [900])
    bo.send(declaring(bo))
    signed_in("admin").send(Server.people.set_role(sam_id, :grower))
    expect sam.send(Server.weighing.weigh(latest_attempt(bo), 1)) fails e and e.kind is :forbidden
    expect sam.send(Server.weighing.correct(latest_attempt(ann), 1)) fails e
      and e.kind is :forbidden
  })
}

test "a weight needs a declaration, and a late one doesn't land on the next attempt" {
  play_a_season(() => {
    (sam, ann) = (steward("sam"), entered("ann"))
    first = AttemptId { ..latest_attempt(ann), number: 1 }
    expect sam.send(Server.weighing.weigh(first, 900)) fails e and e.kind is :not_found
    weigh_in(sam, ann, [900])
    ann.send(declaring(ann))
    expect signed_in("admin").send(Server.weighing.weigh(first, 950)) fails e
      and e.message == "sam has already entered 900 g for that attempt."
    expect own_row(ann).is_waiting
  })
}

test "an attempt that's unweighed at closing counts as zero, even if the server was down" {
  play_a_season(() => {
    (sam, ann, bo) = (steward("sam"), entered("ann"), entered("bo"))
    weigh_in(sam, ann, [2_000])
    weigh_in(sam, bo, [300])
    ann.send(declaring(ann))
    kill()
    wait(241h)
    start([])
    expect sam.send(Server.weighing.weigh(latest_attempt(ann), 2_100)) fails e
      and e.message == "Summer has closed, and its results are final."
    expect latest_board(ann).rows
        .map(row => (row.name, row.standing.grams, row.standing.is_leading))
      == [("bo", 300, true), ("ann", 0, false)]
    expect sam.send(Server.weighing.desk()) == Desk {}
  })
}

test "of three stewards who weigh one attempt at once, just one is heard" {
  play_a_season(() => {
    (stewards, ann) = (["sam", "tess", "uma"].map(name => steward(name)), entered("ann"))
    ann.send(declaring(ann))
    id = latest_attempt(ann)
    simulate(only: [], () => {
      replies = tasks.map_index(3, i => stewards[i].post_call(Server.weighing.weigh(id, 900 + i)))
      expect replies.count(reply => reply.status() == 200) == 1
      expect replies[own_row(ann).standing.grams - 900].status() == 200
    })
  })
}

test "a declaration is refused if it was decided on a board that has since changed" {
  play_a_season(() => {
    (sam, ann, bo) = (steward("sam"), entered("ann"), entered("bo"))
    weigh_in(sam, bo, [2_000])

    // Sent again after it's been weighed, this would spend her second attempt.
    first = declaring(ann)
    weigh_in(sam, ann, [0])
    expect ann.send(first) fails e and e.code == "changed_elsewhere"

    // She decides while she's behind, and then Bo's gamble hands her the lead.
    weigh_in(sam, ann, [1_800])
    while_behind = declaring(ann)
    bo.send(declaring(bo))
    expect ann.send(while_behind) fails e and e.code == "changed_elsewhere"
    expect own_row(ann).standing.is_leading
  })
}

// ## Corrections

test "the steward who made a slip can correct it, once" {
  play_a_season(() => {
    (sam, ann) = (steward("sam"), entered("ann"))
    weigh_in(sam, ann, [9_000])
    id = latest_attempt(ann)
    expect signed_in("admin").send(Server.weighing.desk()).correctable.is_empty()
    expect signed_in("admin").send(Server.weighing.correct(id, 900)) fails e
      and e.message == "Only the steward who entered a weight can correct it."
    expect sam.send(Server.weighing.correct(id, 9_000)) fails e and e.field == "grams"

    wait(59m)
    expect sam.send(Server.weighing.desk()).correctable.map(it => it.grams) == [9_000]
    sam.send(Server.weighing.correct(id, 900))
    expect own_row(ann).standing.grams == 900
    expect own_row(ann).attempts[0].weighing?.first_grams == 9_000
    expect sam.send(Server.weighing.correct(id, 901)) fails e
      and e.message == "That weight has already been corrected once."
  })
}

test "a weight can't be corrected after an hour, or after the grower's next declaration" {
  play_a_season(() => {
    (sam, ann, bo) = (steward("sam"), entered("ann"), entered("bo"))
    weigh_in(sam, ann, [900])
    weigh_in(sam, bo, [800])
    bos_first = latest_attempt(bo)
    bo.send(declaring(bo))
    expect sam.send(Server.weighing.correct(bos_first, 850)) fails e
      and e.message == "The grower has declared again, so that weight no longer counts."
    wait(1h)
    expect sam.send(Server.weighing.correct(latest_attempt(ann), 950)) fails e
      and e.message == "A weight can only be corrected within an hour."
    expect sam.send(Server.weighing.desk()).correctable.is_empty()
  })
}

test "of a correction and the grower's next declaration at once, just one is heard" {
  play_a_season(() => {
    (sam, ann) = (steward("sam"), entered("ann"))
    weigh_in(sam, ann, [900])
    sent = [
      sam.new_call(Server.weighing.correct(latest_attempt(ann), 9_000)),
      ann.new_call(declaring(ann)),
    ]
    simulate(only: [], () => {
      statuses = tasks.map_index(2, i => sent[i].send().status())
      row = own_row(ann)
      outcome = (statuses, row.attempts.map(it => it.weighing?.grams))
      expect outcome == ([200, 400], [9_000]) or outcome == ([403, 200], [900, none])
    })
  })
}

test "closing cuts the hour for a correction short" {
  play_a_season(() => {
    (sam, ann) = (steward("sam"), entered("ann"))
    wait(240h + 30m)
    weigh_in(sam, ann, [900])
    expect sam.send(Server.weighing.desk()).correctable[0].until == latest_board(ann).closes_at
    wait(30m)
    expect sam.send(Server.weighing.correct(latest_attempt(ann), 950)) fails e
      and e.message == "Summer has closed, and its results are provisional."
  })
}

// ## Through the page

test "the scale lists the longest wait first, and offers no form for a steward's own"
    with test_tabs {
  play_a_season(() => {
    (sam, ann, bo) = (steward("Sam"), entered("Ann"), entered("Bo"))
    enter_latest(sam)
    weigh_in(sam, bo, [500])
    for grower in [bo, copy sam, ann] {
      grower.send(declaring(grower, "Domingo"))
      wait(1h)
    }

    tab = sam.open_tab("/scale")
    expect tab.texts(css(".waiting strong")) == ["Bo", "Sam", "Ann"]
    expect tab.texts(css(".waiting small"))[0] == "Attempt 2 · Domingo · declared 3 hours ago"
    expect tab.texts(css(".waiting-count")) == ["2 waiting"]
    expect tab.is_visible("Another steward has to weigh yours.") and not tab.is_visible("Weigh Sam")
  })
}

test "what a grower typed can't reorder the time or the weight beside it" with test_tabs {
  play_a_season(() => {
    (sam, ann, bo) = (steward("Sam"), entered("Ann"), entered("Bo"))
    (backward, hebrew): (Variety, UserName) = ("\u{202E}Domingo", "\u{5E9}\u{5E8}\u{5D4}")
    ann.send(declaring(ann, backward))
    weigh_in(sam, bo, [1_250])
    rename_to(bo, hebrew)
    expect sam.open_tab("/scale").texts(css(".who bdi")) == [backward, hebrew]
  })
}

test "a steward enters a weight, notices a slip and corrects it" with test_tabs {
  play_a_season(() => {
    (tab, ann) = (steward("Sam").open_tab("/scale"), entered("Ann"))
    ann.send(declaring(ann))
    expect becomes_true(5s, () => tab.is_visible("Weigh Ann"))
    wait(1s)
    tab.type("Weight for Ann", "12840")
    tab.click("Weigh Ann")
    expect own_row(ann).is_waiting
    tab.click("Enter 12,840 g")
    expect tab.is_visible("Ann is on the board with 12,840 g.")
    expect tab.texts(css(".weighed .who > *"))
      == ["Ann, 12,840 g", "Attempt 1 · can be corrected until 10:00 AM"]

    tab.click("Fix a slip for Ann")
    tab.type("Right weight for Ann", "1284")
    tab.click("Save")
    tab.click("Correct to 1,284 g")
    expect own_row(ann).standing.grams == 1_284 and not tab.is_visible("Just weighed")
  })
}

test "a weight that makes no sense is explained, and isn't saved" with test_tabs {
  play_a_season(() => {
    (sam, ann) = (steward("Sam"), entered("Ann"))
    ann.send(declaring(ann))
    tab = sam.open_tab("/scale")
    tab.type("Weight for Ann", each("20001", "-5", "1.284", "heavy"))
    tab.click("Weigh Ann")
    expect tab.count(css(".field-error")) == 1 and tab.count(css("dialog")) == 0
    expect own_row(ann).is_waiting
  })
}

test "a steward whose weight is overtaken is told who got there first" with test_tabs {
  play_a_season(() => {
    (sam, tess, ann) = (steward("Sam"), steward("Tess"), entered("Ann"))
    ann.send(declaring(ann))
    tab = sam.open_tab("/scale")
    tab.type("Weight for Ann", "900")
    tab.click("Weigh Ann")
    tab.set_network(:late_request(2s))
    tab.click("Enter 900 g")
    tess.send(Server.weighing.weigh(latest_attempt(ann), 905))
    expect becomes_true(
      10s,
      () => tab.is_visible("Tess has already entered 905 g for that attempt."),
    )
  })
}

test "a grower has no link to the scale, and is told why if they go there" with test_tabs {
  play_a_season(() => {
    tab = entered("Ann").open_tab("/")
    expect tab.count(css("a[href='/scale']")) == 0
    tab.visit("/scale")
    expect tab.is_visible("Only a steward can enter a weight.")
  })
}
