// A scene starts on Monday at 9:00.
import tasks
import test_tabs { css }
import server/scenarios { TestClient, kill, start, wait }
import ./account
import ./helpers/accounts { signed_in, steward }
import ./helpers/moves {
  declaring, enter_latest, entered, latest_attempt, own_row, protesting, replying, ruling, weigh_in,
}
import ./helpers/open_season { closing_in, play_a_season }
import ./helpers/raw_calls { first_attempt_as_json, statuses_for_remarks }
import ./helpers/screens { shown_at }
import ./helpers/situations { Dispute, organizer_who_entered, protested_at }
import ./people
import ./seasons
import ./weighing

with scenarios

const last_word = "An organizer has ruled on that weight, and that's the last word."

test "a ruling is the last word, and gives back no attempt" {
  new_grams: Grams? = each(none, some(0), some(20_000))
  play_a_season(() => {
    Dispute { sam, olga, ann, bob } = protested_at(9_000)
    olga.send(ruling(bob, new_grams))
    row = own_row(bob)
    expect (row.standing.grams, row.attempts_left) == (new_grams else 9_000, 2)
    expect not (row.standing.is_under_protest or row.standing.is_correctable)

    expect olga.send(ruling(bob, 901)) fails e and e.message == last_word
    expect sam.send(Server.weighing.correct(latest_attempt(bob), 900)) fails e
      and e.message == last_word
    expect bob.send(replying(bob)) fails e and e.message == last_word
    expect ann.send(protesting(bob)) fails e
      and e.message == "That weight has already been protested once."
    expect sam.send(Server.weighing.desk()).correctable.map(it => it.grower) == ["Ann"]
    expect olga.send(Server.weighing.weigh(latest_attempt(bob), 1)) fails e
      and e.message == "Sam has already entered 9,000 g for that attempt."
  })
}

test "only an organizer who hasn't entered rules, even if they weighed the tomato" {
  play_a_season(() => {
    (entrant, neutral) = (organizer_who_entered(), signed_in("admin"))
    (sam, ann) = (steward("Sam"), entered("Ann"))
    weigh_in(neutral, ann, [160])
    expect neutral.send(ruling(ann, 1_600)) fails e
      and e.message == "That weight hasn't been protested."
    ann.send(protesting(ann))
    for other in [sam, copy ann] {
      expect other.send(ruling(ann, 1_600)) fails e
        and e.message == "Only an organizer can rule on a protest."
    }

    expect entrant.send(ruling(ann, 1_600)) fails e
      and e.message == "You entered that season, so another organizer has to rule."
    neutral.send(ruling(ann, 1_600))
  })
}

test "the server itself refuses a ruling with a figure or a reason that makes no sense" {
  play_a_season(() => {
    Dispute { olga, bob, .. } = protested_at(900)
    expect olga.send(ruling(bob, 900)) fails e and e.field == "grams"
    seen: Text = "\"seen\": \{\"id\": {first_attempt_as_json(bob)}, \"grams\": 900}"
    for grams in ["-1", "20001", "1.5"] {
      body: Text = "\{{seen}, \"new_grams\": {grams}, \"reason\": \"Why not\"}"
      expect olga.post("/_calls/rulings/rule", body).status() == 400
    }

    expect statuses_for_remarks(
      olga,
      "/_calls/rulings/rule",
      "\{{seen}, \"new_grams\": 1, \"reason\": ?}",
    ) == [400, 400, 400, 400, 400, 200]
  })
}

test "a ruling is refused if the figure has been corrected since it was shown" {
  play_a_season(() => {
    Dispute { sam, olga, bob, .. } = protested_at(9_000)
    stale = ruling(bob, each(none, some(950)))
    sam.send(Server.weighing.correct(latest_attempt(bob), 900))
    expect olga.send(stale) fails e and e.code == "changed_elsewhere"
    fresh = ruling(bob, none)
    bob.send(replying(bob))
    olga.send(fresh)
    expect own_row(bob).standing.grams == 900
  })
}

test "a protest that a declaration has ended, or that has lapsed, takes no ruling" {
  play_a_season(() => {
    Dispute { olga, ann, bob, .. } = protested_at(2_000)
    bob.send(protesting(ann))
    on_bobs = ruling(bob, 200)
    bob.send(declaring(bob))
    expect own_row(bob).standing.grams == 0 and not own_row(bob).standing.is_under_protest
    expect olga.send(on_bobs) fails e and e.message.starts_with("The grower has declared again")

    kill()
    wait(72h)
    start([])
    expect olga.send(ruling(ann, 200)) fails e and e.message == "That protest has lapsed."
  })
}

// ## Races

test "of two organizers who rule at once, just one is heard" {
  play_a_season(() => {
    Dispute { olga, bob, .. } = protested_at(9_000)
    sent = [olga.new_call(ruling(bob, none)), signed_in("admin").new_call(ruling(bob, 900))]
    simulate(only: [], () => {
      outcome = (tasks.map_index(2, i => sent[i].send().status()), own_row(bob).standing.grams)
      expect outcome == ([200, 403], 9_000) or outcome == ([403, 200], 900)
    })
  })
}

test "of a ruling, a correction and a declaration at once, just one is heard" {
  play_a_season(() => {
    Dispute { sam, olga, bob, .. } = protested_at(9_000)
    sent = [
      olga.new_call(ruling(bob, 950)),
      sam.new_call(Server.weighing.correct(latest_attempt(bob), 900)),
      bob.new_call(declaring(bob)),
    ]
    simulate(only: [], () => {
      statuses = tasks.map_index(3, i => sent[i].send().status())
      outcome = (statuses, own_row(bob).attempts.map(it => it.weighing?.grams))
      expect outcome == ([200, 403, 400], [950])
        or outcome == ([400, 200, 400], [900])
        or outcome == ([403, 403, 200], [9_000, none])
    })
  })
}

test "a ruling is refused if its sender lost the role while it was arriving" {
  play_a_season(() => {
    (Dispute { olga, bob, .. }, other) = (protested_at(9_000), signed_in("admin"))
    (call, olga_id) = (ruling(bob, 1), olga.send(Server.account.me()).id)
    statuses = tasks.map_index(2, i => {
      if i == 0 { return olga.with_slow_body(2s).post_call(call).status() }
      wait(1s)
      other.post_call(Server.people.set_role(olga_id, :steward)).status()
    })

    expect statuses == [403, 200] and own_row(bob).standing.is_under_protest
  })
}

// ## Through the page

fn docket_of(viewer: TestClient) -> List<Text> {
  shown_at(viewer, "/protests", "a[href='/protests'], .docket hgroup > *")
}

test "an organizer's list has what they could rule on, in any season, soonest to lapse first"
    with test_tabs {
  play_a_season(() => {
    wait(240h)
    Dispute { sam, olga, ann, bob } = protested_at(2_000)
    of_anns_old_weight = protesting(ann)
    wait(1h)
    olga.send(Server.people.set_role(own_row(bob).grower_id, :organizer))
    olga.send(Server.seasons.open(closing_in(240h, "Autumn")))
    enter_latest(ann)
    weigh_in(sam, ann, [160])
    ann.send(protesting(ann))
    wait(1h)
    ann.send(of_anns_old_weight)
    expect docket_of(olga) == [
      "Protests3 waiting",
      "Bob, 2,000 g", "Attempt 1 · Summer",
      "Ann, 160 g", "Attempt 1 · Autumn",
      "Ann, 1,500 g", "Attempt 1 · Summer",
    ]
    expect docket_of(bob) == ["Protests1 waiting", "Ann, 160 g", "Attempt 1 · Autumn"]

    ann.send(declaring(ann))
    wait(70h)
    expect docket_of(olga) == ["Protests1 waiting", "Ann, 1,500 g", "Attempt 1 · Summer"]
    expect docket_of(bob) == ["Protests"]
    expect shown_at(sam, "/", "a[href='/protests']") == []
    expect shown_at(sam, "/protests", "h1") == ["Only an organizer can rule on a protest."]
  })
}

test "an organizer reads both sides, and changes a figure" with test_tabs {
  play_a_season(() => {
    Dispute { olga, bob, .. } = protested_at(9_000)
    bob.send(replying(bob))
    tab = olga.open_tab("/protests")
    expect tab.texts(css("blockquote"))
      == ["That's not what the scale said.", "It was weighed twice."]
    tab.click("Change it for Bob")
    tab.type("Right weight, in grams", "9000")
    tab.type(css("textarea"), "The slip says 900.")
    tab.click("Give ruling")
    tab.click("Change to 9,000 g")
    expect tab.is_visible("That's the figure that it has. Let it stand, or enter another.")
    tab.type("Right weight, in grams", "900")
    tab.click("Give ruling")
    tab.click("Change to 900 g")
    expect own_row(bob).standing.grams == 900
    expect tab.is_visible("There's no open protest for you to rule on.")
  })
}

test "an organizer is stopped once if the figure is corrected while they decide" with test_tabs {
  is_confirming = each(false, true)
  play_a_season(() => {
    Dispute { sam, olga, bob, .. } = protested_at(9_000)
    tab = olga.open_tab("/protests")
    tab.click("Let it stand for Bob")
    tab.type(css("textarea"), "I saw it weighed.")
    if is_confirming { tab.click("Give ruling") }
    sam.send(Server.weighing.correct(latest_attempt(bob), 900))
    wait(5s)
    if not is_confirming { tab.click("Give ruling") }
    tab.click(if is_confirming { "Let 9,000 g stand" } else { "Let 900 g stand" })
    expect tab.has_text(css("form"), "changed") and own_row(bob).standing.is_under_protest

    tab.click("Give ruling")
    tab.click("Let 900 g stand")
    expect not own_row(bob).standing.is_under_protest and own_row(bob).standing.grams == 900
  })
}

test "what an organizer typed for one protest isn't offered for another" with test_tabs {
  play_a_season(() => {
    Dispute { olga, ann, bob, .. } = protested_at(9_000)
    bob.send(protesting(ann))
    tab = olga.open_tab("/protests")
    tab.click("Change it for Bob")
    tab.type("Right weight, in grams", "900")
    wait(2s)
    signed_in("admin").send(ruling(bob, none))
    if each(true, false) { tab.reload() } else { wait(5s) }
    tab.click("Change it for Ann")
    expect tab.value("Right weight, in grams") == ""
  })
}
