// A scene starts on Monday at 9:00.
import tasks
import test_tabs { BrowserTab, css }
import server/scenarios { TestClient, becomes_true, kill, start, wait }
import ./helpers/accounts { joined, signed_in, steward }
import ./helpers/inbox { once_mail_has_gone }
import ./helpers/moves {
  declaring, enter_latest, entered, latest_attempt, own_row, protesting, replying, weigh_in,
}
import ./helpers/open_season { closing_in, play_a_season }
import ./helpers/raw_calls { first_attempt_as_json, statuses_for_remarks }
import ./helpers/screens { open_record }
import ./seasons
import ./weighing
import ./rulings

with scenarios

test "a weight can be protested for 24 hours from when it was entered or corrected" {
  (is_corrected, is_in_time) = (each(false, true), each(true, false))
  play_a_season(() => {
    (sam, ann, bob) = (steward("Sam"), entered("Ann"), entered("Bob"))
    weigh_in(sam, bob, [9_000])
    if is_corrected {
      wait(30m)
      sam.send(Server.weighing.correct(latest_attempt(bob), 900))
    }

    wait(if is_in_time { 24h - 1m } else { 24h })
    expect own_row(bob).standing.is_protestable == is_in_time
    if is_in_time {
      ann.send(protesting(bob))
    } else {
      expect ann.send(protesting(bob)) fails e
        and e.message == "A weight can only be protested within 24 hours."
    }

    expect own_row(bob).standing.is_under_protest == is_in_time
  })
}

test "an entrant protests two rivals a season however those end, and their own don't count" {
  play_a_season(() => {
    (sam, ann, bob, cy, di) =
      (steward("Sam"), entered("Ann"), entered("Bob"), entered("Cy"), entered("Di"))
    for grower in [copy ann, copy bob, copy cy, copy di] { weigh_in(sam, grower, [900]) }
    for grower in [copy ann, copy bob, copy cy] { ann.send(protesting(grower)) }
    for grower in [copy ann, copy bob] { weigh_in(sam, grower, [950]) }
    expect ann.send(protesting(di)) fails e
      and e.message == "You've already protested two rivals' weights this season."
    ann.send(protesting(ann))
    bob.send(protesting(di))

    wait(241h)
    signed_in("admin").send(Server.seasons.open(closing_in(24h, "Autumn")))
    for grower in [copy ann, copy di] { enter_latest(grower) }
    weigh_in(sam, di, [900])
    ann.send(protesting(di))
  })
}

test "only an entrant protests, only a latest attempt that's been weighed, and only once" {
  play_a_season(() => {
    (sam, ann, bob) = (steward("Sam"), entered("Ann"), entered("Bob"))
    expect ann.send(protesting(bob)) fails e and e.kind is :not_found
    weigh_in(sam, bob, [900])
    of_first = protesting(bob)
    for outsider in [joined("Cy"), copy sam, signed_in("admin")] {
      expect outsider.send(of_first) fails e
        and e.message == "Only an entrant of that season can protest."
    }

    bob.send(declaring(bob))
    expect ann.send(protesting(bob)) fails e and e.message == "That attempt hasn't been weighed."
    expect ann.send(of_first) fails e
      and e.message == "The grower has declared again, so that weight no longer counts."
    sam.send(Server.weighing.weigh(latest_attempt(bob), 0))
    ann.send(protesting(bob))
    expect bob.send(protesting(bob)) fails e
      and e.message == "That weight has already been protested once."
  })
}

test "the server itself refuses a reason that's blank or too long" {
  play_a_season(() => {
    ann = entered("Ann")
    weigh_in(steward("Sam"), ann, [160])
    body: Text =
      "\{\"seen\": \{\"id\": {first_attempt_as_json(ann)}, \"grams\": 160}, \"reason\": ?}"
    expect statuses_for_remarks(ann, "/_calls/protests/protest", body)
      == [400, 400, 400, 400, 400, 200]
  })
}

test "a protest outlasts a correction and a restart, and the figure stands when it lapses" {
  play_a_season(() => {
    (sam, ann, bob) = (steward("Sam"), entered("Ann"), entered("Bob"))
    weigh_in(sam, bob, [9_000])
    ann.send(protesting(bob))
    expect own_row(bob).standing.grams == 9_000
    wait(5m)
    sam.send(Server.weighing.correct(latest_attempt(bob), 900))
    kill()
    wait(72h - 6m)
    start([])
    expect own_row(bob).standing.is_under_protest
    wait(1m)
    expect not own_row(bob).standing.is_under_protest and own_row(bob).standing.grams == 900
  })
}

test "of three protests of rivals at once, two are heard" {
  play_a_season(() => {
    (sam, ann, rivals) =
      (steward("Sam"), entered("Ann"), ["Bob", "Cy", "Di"].map(name => entered(name)))
    for rival in rivals { weigh_in(sam, rival, [900]) }
    sent = rivals.map(rival => ann.new_call(protesting(rival)))
    simulate(only: [], () => {
      statuses = tasks.map_index(3, i => sent[i].send().status())
      expect statuses.sorted() == [200, 200, 403]
      expect rivals.map(it => own_row(it).standing.is_under_protest)
        == statuses.map(it => it == 200)
    })
  })
}

// ## Replies

test "only the grower replies, once, and only to a rival's protest" {
  play_a_season(() => {
    (sam, ann, bob, cy) = (steward("Sam"), entered("Ann"), entered("Bob"), entered("Cy"))
    for grower in [copy ann, copy bob] { weigh_in(sam, grower, [900]) }
    expect bob.send(replying(bob)) fails e and e.message == "That weight hasn't been protested."
    for grower in [copy ann, copy bob] { ann.send(protesting(grower)) }
    expect ann.send(replying(ann)) fails e and e.message == "You can't reply to your own protest."
    for other in [copy ann, cy, signed_in("admin")] {
      expect other.send(replying(bob)) fails e and e.message == "Only the grower can reply."
    }

    body: Text = "\{\"id\": {first_attempt_as_json(bob)}, \"text\": ?}"
    expect statuses_for_remarks(bob, "/_calls/protests/reply", body)
      == [400, 400, 400, 400, 400, 200]
    expect bob.send(replying(bob)) fails e and e.message == "You've already replied."
  })
}

test "a protest that has ended takes no reply" {
  play_a_season(() => {
    (sam, ann, bob, cy) = (steward("Sam"), entered("Ann"), entered("Bob"), entered("Cy"))
    for grower in [copy bob, copy cy] {
      weigh_in(sam, grower, [900])
      ann.send(protesting(grower))
    }

    from_bob = replying(bob)
    bob.send(declaring(bob))
    expect bob.send(from_bob) fails e and e.message.starts_with("The grower has declared again")
    wait(72h)
    expect cy.send(replying(cy)) fails e and e.message == "That protest has lapsed."
  })
}

// ## Through the page

// Returns what that grower's record invites the viewer to do.
fn offered_to(viewer: TestClient, name: Str) -> List<Text> {
  tab = open_record(viewer, name)
  offered = tab.texts(css("dialog .offer p, dialog form button"))
  tab.close()
  offered
}

test "a rival protests from a grower's record, and the grower replies there" with test_tabs {
  play_a_season(() => {
    (sam, ann, bob) = (steward("Sam"), entered("Ann"), entered("Bob"))
    weigh_in(sam, bob, [9_000])
    tab = open_record(ann, "Bob")
    tab.click("Protest this weight")
    expect tab.has_text(css(".cost"), "You have 2 protests of rivals left this season.")
    tab.type(css("textarea"), "x".repeat(201))
    tab.click("Send protest")
    expect tab.is_visible("Write 1 to 200 characters.")
    tab.type(css("textarea"), "No tomato weighs that.")
    tab.set_network(each(:ok, :lost_reply(1)))
    tab.click("Send protest")
    expect becomes_true(10s, () => tab.count(css("dialog form, .offer")) == 0)

    own = open_record(bob, "Bob")
    own.type(css("textarea"), "Mine does.")
    own.click("Send reply")
    expect own.count(css("dialog form")) == 0
    expect becomes_true(
      5s,
      () => tab.texts(css("blockquote")) == ["No tomato weighs that.", "Mine does."],
    )
  })
}

test "a record offers a protest just to those who may make it, with its deadline" with test_tabs {
  play_a_season(() => {
    (sam, ann, bob, cy, di) =
      (steward("Sam"), entered("Ann"), entered("Bob"), entered("Cy"), entered("Di"))
    for grower in [copy ann, copy bob, copy cy, copy di] { weigh_in(sam, grower, [900]) }
    wait(30m)
    sam.send(Server.weighing.correct(latest_attempt(di), 950))
    for rival in [copy bob, copy cy] { ann.send(protesting(rival)) }
    expect offered_to(ann, "Ann") == ["You can protest this weight until Mar 2, 2027, 9:00 AM."]
    expect offered_to(bob, "Di") == ["You can protest this weight until Mar 2, 2027, 9:30 AM."]
    expect offered_to(bob, "Bob") == ["Send reply"]
    expect offered_to(ann, "Di") == []
      and offered_to(sam, "Di") == []
      and offered_to(di, "Bob") == []
    wait(24h)
    expect offered_to(di, "Di") == []
  })
}

test "a reason that was typed for one attempt isn't offered for the next" with test_tabs {
  play_a_season(() => {
    (sam, ann, bob) = (steward("Sam"), entered("Ann"), entered("Bob"))
    weigh_in(sam, bob, [9_000])
    tab = open_record(ann, "Bob")
    tab.click("Protest this weight")
    tab.type(css("textarea"), "No tomato weighs that.")
    weigh_in(sam, bob, [900])
    expect becomes_true(
      5s,
      () => tab.is_visible("Attempt 2: 900 g") and tab.is_visible("Protest this weight"),
    )
    expect tab.count(css("textarea")) == 0
  })
}

test "a reason that was typed for one rival isn't offered for another" with test_tabs {
  play_a_season(() => {
    (sam, ann) = (steward("Sam"), entered("Ann"))
    for name in ["Bob", "Cy"] { weigh_in(sam, entered(name), [900]) }
    tab = open_record(ann, "Bob")
    tab.click("Protest this weight")
    tab.type(css("textarea"), "Bob's was wet.")
    wait(2s)
    if each(true, false) { tab.reload() } else { tab.click("Close") }
    tab.click(css("tbody .name", text: "Cy"))
    tab.click("Protest this weight")
    expect tab.value(css("textarea")) == ""
  })
}

// ## A correction while a protest is being written

const now_900: Text = "That weight has been corrected, and is now 900 g, so nothing was protested. Send it again if that's wrong too."

// Sam enters 9,000 g for Bob, and Ann types a protest of it. This returns her tab.
fn begin_protest_of_a_slip(sam: TestClient, ann: TestClient, bob: TestClient) -> BrowserTab {
  weigh_in(sam, bob, [9_000])
  wait(5m)
  tab = open_record(ann, "Bob")
  tab.click("Protest this weight")
  tab.type(css("textarea"), "It was 900")
  wait(1m)
  tab
}

fn protests_left(viewer: TestClient, rival: TestClient) -> Int? {
  viewer.send(Server.protests.offer(latest_attempt(rival))).rival_protests_left
}

test "a protest that was begun before a correction is refused, and uses up nothing" with test_tabs {
  is_sent_again = each(true, false)
  play_a_season(() => {
    (sam, ann, bob, cy) = (steward("Sam"), entered("Ann"), entered("Bob"), entered("Cy"))
    tab = begin_protest_of_a_slip(sam, ann, bob)
    sam.send(Server.weighing.correct(latest_attempt(bob), 900))
    since = once_mail_has_gone()
    wait(1m)
    expect tab.is_visible("Attempt 1: 900 g")
    tab.click("Send protest")
    wait(1m)
    expect not own_row(bob).standing.is_under_protest and protests_left(ann, bob) == 2
    expect tab.is_visible(now_900) and tab.value(css("textarea")) == "It was 900"
    expect since.outgoing_calls("MAIL ").is_empty()
    expect signed_in("admin").send(Server.rulings.docket()).is_empty()

    if is_sent_again {
      tab.click("Send protest")
    } else {
      tab.click("Cancel")
      cy.send(protesting(bob, "It was 90"))
    }

    made = own_row(bob).attempts[0].protest else panic("one of them has protested")
    expect (made.grams, made.reason)
      == (900, if is_sent_again { "It was 900" } else { "It was 90" })
    expect protests_left(ann, bob) == if is_sent_again { 1 } else { 2 }
  })
}

test "a protest that races a correction is saved against the first figure, or not at all" {
  is_own = each(false, true)
  play_a_season(() => {
    (sam, ann, bob) = (steward("Sam"), entered("Ann"), entered("Bob"))
    weigh_in(sam, bob, [9_000])
    protester = if is_own { bob } else { ann }
    sent = [
      protester.new_call(protesting(bob)),
      sam.new_call(Server.weighing.correct(latest_attempt(bob), 900)),
    ]
    simulate(only: [], () => {
      statuses = tasks.map_index(2, i => sent[i].send().status())
      row = own_row(bob)
      expect statuses[0] is 200 | 400 and statuses[1] == 200 and row.standing.grams == 900
      expect row.standing.is_under_protest == (statuses[0] == 200)
      expect row.attempts[0].protest?.grams == if statuses[0] == 200 { some(9_000) } else { none }
    })
  })
}

test "nothing but being told the new figure moves a protest on to it" with test_tabs {
  mishap = each("none", "lost reply", "too long", "outage", "double click")
  play_a_season(() => {
    (sam, ann, bob) = (steward("Sam"), entered("Ann"), entered("Bob"))
    tab = begin_protest_of_a_slip(sam, ann, bob)
    sam.send(Server.weighing.correct(latest_attempt(bob), 900))
    wait(5s)
    expect tab.is_visible("Attempt 1: 900 g")
    match mishap {
      "lost reply" => tab.set_network(:lost_reply(1), only: "/_calls/protests/protest")
      "too long" => {
        tab.type(css("textarea"), "x".repeat(201))
        tab.click("Send protest")
        tab.type(css("textarea"), "It was 900")
      }
      "outage" => {
        tab.set_network(:offline)
        tab.click("Send protest")
        wait(1m)
        tab.set_network(:ok)
      }
      else => {}
    }

    if mishap == "double click" {
      tab.double_click("Send protest")
    } else {
      tab.click("Send protest")
    }

    wait(10s)
    expect not own_row(bob).standing.is_under_protest and tab.is_visible(now_900)
    tab.click("Send protest")
    expect own_row(bob).attempts[0].protest?.grams == 900
  })
}

test "a protest from a board that's behind is refused too, and can be sent again" with test_tabs {
  play_a_season(() => {
    (sam, ann, bob) = (steward("Sam"), entered("Ann"), entered("Bob"))
    tab = begin_protest_of_a_slip(sam, ann, bob)
    tab.set_network(:offline)
    sam.send(Server.weighing.correct(latest_attempt(bob), 900))
    expect tab.is_visible("Attempt 1: 9,000 g")
    tab.click("Send protest")
    tab.set_network(:ok)
    expect becomes_true(30s, () => tab.is_visible(now_900))
    expect not own_row(bob).standing.is_under_protest
    wait(2s)
    tab.click("Send protest")
    expect own_row(bob).attempts[0].protest?.grams == 900
  })
}

test "a protest that's begun after the correction has shown is of the new figure" with test_tabs {
  play_a_season(() => {
    (sam, ann, bob) = (steward("Sam"), entered("Ann"), entered("Bob"))
    tab = begin_protest_of_a_slip(sam, ann, bob)
    sam.send(Server.weighing.correct(latest_attempt(bob), 900))
    wait(5s)
    if each(true, false) {
      tab.click("Cancel")
    } else {
      tab.reload()
      tab.click(css("tbody .name", text: "Bob"))
    }

    tab.click("Protest this weight")
    expect tab.value(css("textarea")) == ""
    tab.type(css("textarea"), "It was 90")
    tab.click("Send protest")
    expect own_row(bob).attempts[0].protest?.grams == 900
  })
}
