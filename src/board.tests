import test_tabs { BrowserTab, css }
import server/scenarios { TestClient, becomes_true, kill, start, wait }
import ../share/contest
import ./attempt { Declaration, Protest, Weighing }
import ./helpers/accounts { joined, signed_in, steward }
import ./helpers/moves { declaring, entered, latest_attempt, protesting, ruling, weigh_in }
import ./helpers/open_season { play_a_season }
import ./helpers/screens { shown_at }
import ./helpers/situations { mid_season }
import ./main { play }
import ./prizes
import ./roles { Role }
import ./rulings
import ./seasons
import ./weighing

with scenarios, test_tabs

fn column(tab: BrowserTab, selector: Str) -> List<Text> { tab.texts(css("tbody {selector}")) }

test "the board shows each weight, the attempts left, and who is stuck or could pass" {
  play_a_season(() => {
    club = mid_season()
    var tab = club.cy.open_tab("/")
    expect column(tab, ".name") == ["Ann", "Cy", "Ed", "Di", "Bo", "Flo"]
    expect column(tab, ".is-you .name") == ["Cy"]
    expect column(tab, ".place") == ["1", "2", "3", "4", "–", "–"]
    expect column(tab, ".weight") == ["1,600 g", "1,250 g", "900 g", "400 g", "0 g", "–"]
    expect column(tab, ".left") == ["1 left", "0 left", "2 left", "0 left", "1 left", "3 left"]
    expect column(tab, "del") == ["1,020", "1,100", "1,480", "700", "990", "1,720"]
    expect column(tab, ".marks")[3] == "Stuck"
    tab.close()

    wait(24h)
    tab = club.cy.open_tab("/")
    expect column(tab, ".marks") == [
      "Leader",
      "Stuck",
      "Could pass",
      "Stuck Can't win",
      "Could pass Awaiting a steward",
      "Could pass",
    ]
    expect tab.is_visible("6 growers · 3 could still pass the leader · 2 stuck")
    expect ["ripe", "green", "given_up", "unpicked"].map(
      it => tab.count(css("tbody [data-ripeness={it}]"))
    ) == [4, 1, 6, 7]
  })
}

test "nobody is marked Can't win while a correction or a protest could give them the lead" {
  play_a_season(() => {
    (sam, ann, bo) = (steward("Sam"), entered("Ann"), entered("Bo"))
    weigh_in(sam, ann, [1, 2, 1_200])
    wait(24h)
    weigh_in(sam, bo, [1, 2, 9_000])
    tab = ann.open_tab("/")
    expect column(tab, ".marks") == ["Leader Stuck", "Stuck"]
    sam.send(Server.weighing.correct(latest_attempt(bo), 900))
    expect becomes_true(5s, () => column(tab, ".name") == ["Ann", "Bo"])
    expect column(tab, ".marks") == ["Leader Stuck", "Stuck"]
    tab.close()
    wait(24h)
    expect column(ann.open_tab("/"), ".marks") == ["Leader Stuck", "Stuck Can't win"]
  })
}

test "an open screen adds Can't win when the day for a protest is up" {
  play_a_season(() => {
    (sam, ann, bo) = (steward("Sam"), entered("Ann"), entered("Bo"))
    weigh_in(sam, ann, [1, 2, 1_200])
    wait(1h)
    weigh_in(sam, bo, [1, 2, 1_500])
    wait(24h - 1m)
    tab = ann.open_tab("/")
    expect column(tab, ".marks") == ["Leader Stuck", "Stuck"]
    expect becomes_true(65s, () => column(tab, ".marks") == ["Leader Stuck", "Stuck Can't win"])
  })
}

// Ann's third weight, 1,200 g, was entered on Monday at 9:00 and Bob's, 1,500 g, at 10:00. It's now
// Tuesday at 9:30, and she has protested his. This returns Ann and Bob.
fn protested_third_weight() -> (TestClient, TestClient) {
  (sam, ann, bob) = (steward("Sam"), entered("Ann"), entered("Bob"))
  weigh_in(sam, ann, [1, 2, 1_200])
  wait(1h)
  weigh_in(sam, bob, [1, 2, 1_500])
  wait(23h + 30m)
  ann.send(protesting(bob))
  (ann, bob)
}

fn marks_seen_by(viewer: TestClient) -> List<Text> {
  shown_at(viewer, "/", "tbody :is(.name, .marks)")
}

test "Can't win waits for a ruling, and goes to whoever it leaves behind" {
  (new_grams, first, second): (Int?, Text, Text) = each((none, "Bob", "Ann"), (1_100, "Ann", "Bob"))
  play_a_season(() => {
    (ann, bob) = protested_third_weight()
    wait(90m)
    expect marks_seen_by(ann) == ["Bob", "Leader Stuck Under protest", "Ann", "Stuck"]
    signed_in("admin").send(ruling(bob, new_grams))
    expect marks_seen_by(ann) == [first, "Leader Stuck", second, "Stuck Can't win"]
  })
}

test "Can't win waits for a protest to lapse, even across a restart" {
  play_a_season(() => {
    (ann, bob) = protested_third_weight()
    kill()
    wait(72h - 1m)
    start([])
    expect marks_seen_by(ann) == ["Bob", "Leader Stuck Under protest", "Ann", "Stuck"]
    wait(1m)
    expect marks_seen_by(ann) == ["Bob", "Leader Stuck", "Ann", "Stuck Can't win"]
    expect signed_in("admin").send(ruling(bob, 1_100)) fails e
      and e.message == "That protest has lapsed."
  })
}

test "the headline has the days left, the weight to beat and a bench that's drawn to scale" {
  play_a_season(() => {
    tab = mid_season().ann.open_tab("/")
    expect tab.texts(css(".closing dd")) == ["10 days", "Mar 11, 2027, 10:00 AM"]
    expect tab.texts(css(".lead dd")) == ["1,600 g", "Ann"]
    expect tab.texts(css(".bench strong")) == ["1,600 g", "1,250 g", "900 g", "400 g"]
    expect tab.texts(css(".bench span")) == ["1st · Ann", "2nd · Cy", "3rd · Ed", "4th · Di"]
    expect tab.attribute(css(".bench li:nth-child(3) div.fruit"), "style") == "width: 75%;"
    expect tab.attribute(css(".bench li:nth-child(4) div.fruit"), "style") == "width: 50%;"
  })
}

test "an open screen follows other people's gambles, and closes by itself" {
  play_a_season(() => {
    club = mid_season()
    wait(240h + 30m)
    tab = club.cy.open_tab("/")
    club.ann.send(declaring(club.ann))
    expect becomes_true(5s, () => tab.texts(css(".lead dd")) == ["1,250 g", "Cy"])
    expect tab.texts(css(".closing .figure")) == ["29 minutes"]

    wait(30m)
    expect becomes_true(5s, () => tab.is_visible("The results are final"))
    expect column(tab, ".name") == ["Cy", "Ed", "Di", "Ann", "Bo", "Flo"]
    expect column(tab, "tr:nth-child(4) .attempt small") == ["1,020", "1,600", "0"]
    expect column(tab, ".marks")
      == ["Winner", "", "", "Unweighed at closing", "Unweighed at closing", ""]
  })
}

test "the news has the six latest steps, and what each gamble won or lost" {
  play_a_season(() => {
    (sam, ann, bo) = (steward("Sam"), entered("Ann"), entered("Bo"))
    weigh_in(sam, bo, [9_000])
    sam.send(Server.weighing.correct(latest_attempt(bo), 900))
    wait(1m)
    weigh_in(sam, ann, [1_200])
    wait(1m)
    weigh_in(sam, bo, [750])
    wait(1m)
    ann.send(declaring(ann))
    expect sam.open_tab("/").texts(css(".news p")) == [
      "Ann gave up 1,200 g to declare attempt 2",
      "Bo weighed in at 750 g, down 150 g",
      "Bo gave up 900 g to declare attempt 2",
      "Ann weighed in at 1,200 g",
      "Ann declared attempt 1",
      "Bo had 9,000 g corrected to 900 g",
    ]
  })
}

test "anyone can see who weighed a rival's attempts, and what was corrected" {
  play_a_season(() => {
    (sam, ann) = (steward("Sam"), entered("Ann"))
    ann.send(declaring(ann))
    wait(2h)
    sam.send(Server.weighing.weigh(latest_attempt(ann), 9_000))
    wait(5m)
    sam.send(Server.weighing.correct(latest_attempt(ann), 900))
    wait(24h)
    ann.send(declaring(ann, "Domingo"))
    tab = joined("Bo").open_tab("/")
    tab.click("Ann")
    expect tab.texts(css("dialog article div > *")) == [
      "Attempt 1: 900 g, given up",
      "Declared Mar 1, 2027, 9:00 AM",
      "Weighed by Sam, Mar 1, 2027, 11:00 AM",
      "Corrected from 9,000 g at 11:05 AM",
      "Attempt 2: not weighed",
      "Domingo",
      "Declared Mar 2, 2027, 11:05 AM",
    ]
  })
}

test "a field that's too long for one page goes on to the next" {
  play_a_season(() => {
    sam = steward("Sam")
    for number in 1..=26 { weigh_in(sam, entered("Grower{number}"), [number]) }
    tab = sam.open_tab("/")
    expect column(tab, ".name").size == 25 and tab.count(css(".bench li")) == 5
    tab.click("Next page")
    expect column(tab, ".name") == ["Grower1"] and column(tab, ".place") == ["26"]
  })
}

test "among the zeros, those who are waiting for a steward come first" {
  play_a_season(() => {
    (_, zed) = (entered("Ann"), entered("Zed"))
    zed.send(declaring(zed))
    expect column(zed.open_tab("/"), ".name") == ["Zed", "Ann"]
  })
}

test "equal weights share a place and go by name, whatever its case, and the bench holds five" {
  play_a_season(() => {
    sam = steward("Sam")
    weigh_in(sam, entered("Fay"), [1_000])
    for name in ["Cy", "bob", "Ann"] { weigh_in(sam, entered(name), [900]) }
    for name in ["Ed", "Di"] { weigh_in(sam, entered(name), [800]) }
    tab = sam.open_tab("/")
    expect column(tab, ".name") == ["Fay", "Ann", "bob", "Cy", "Di", "Ed"]
    expect column(tab, ".place") == ["1", "2", "2", "2", "5", "5"]
    expect tab.texts(css(".bench span"))
      == ["1st · Fay", "2nd · Ann", "2nd · bob", "2nd · Cy", "5th · Di"]
  })
}

test "joint leaders are both named" {
  play_a_season(() => {
    sam = steward("Sam")
    for name in ["Bo", "Ann"] { weigh_in(sam, entered(name), [900]) }
    tab = sam.open_tab("/")
    expect tab.texts(css(".lead dd")) == ["900 g", "Ann and Bo"]
    expect column(tab, ".place") == ["1", "1"]
  })
}

test "a season with no growers says so, and has no winner" {
  play_a_season(() => {
    ann = joined("Ann")
    tab = ann.open_tab("/")
    expect tab.is_visible("Nobody has entered.")
    tab.visit("/seasons/2")
    expect tab.is_visible("There's no such season.")
    tab.close()
    wait(241h)
    expect ann.open_tab("/seasons/1").is_visible("Nobody had a weight at closing")
  })
}

test "before the first season, the first screen says what it's waiting for" {
  play(() => {
    expect joined("Ann").open_tab("/").is_visible("Still ripening")
  })
}

// ## Size
// Anyone can make accounts, enter them and declare, and nothing takes that back. A read that
// compared each pair of entrants would run out of a test's steps.

// Every other entrant is waiting, and the first few have been weighed.
fn flooded_state(weighed_count: Int, closes_at: Moment) -> State {
  var db = State {}
  at = Moment.epoch()
  db.seasons.insert(1, Season { name: "Summer", closes_at })
  for number in 0..50_000 {
    db.entries.insert((1, "{number}"), state.Entry { at })
    var declared = Attempt { declaration: Declaration { variety: "", at } }
    if number < weighed_count {
      declared.weighing = Weighing { grams: 900, steward_id: "sam", at }
    }

    if number % 2 == 0 { db.attempts.insert((1, "{number}", 1), declared) }
  }

  db
}

test "a flood of entries doesn't stop the board, the list of seasons or the prize cards" {
  now = Moment.epoch() + 2h
  (weighed_count, time_left) = (each(0, 100), each(-1h, 1h))
  db = flooded_state(weighed_count, now + time_left)
  expect latest(db, now)?.rows.size == 50_000
  expect seasons.list(db, now).map(it => it.grower_count) == [50_000]
  expect match prizes.of_season(db, now, 1).results {
    :final(cards) => time_left < 0s and cards.size == weighed_count / 2
    :open => time_left > 0s
    :provisional => false
  }
}

test "a flooded season keeps the name of each entrant who gives it up after closing" {
  closing = Moment.epoch() + 1h
  var db = flooded_state(100, closing)
  for number in 0..50_000 {
    db.names.put("{number}", state.UserName.of("Was {number}") else panic("it's short"))
    season_names.keep_in_closed_seasons(edit db, "{number}", closing)
    db.names.remove("{number}")
  }

  expect board_of(db, 1, closing).rows.count(row => row.name == "Was {row.grower_id}") == 50_000
}

test "a flood of protests doesn't stop an organizer's list, or a refusal after closing" {
  now = Moment.epoch() + 2h
  var db = flooded_state(50_000, now)
  reason = contest.Remark.of("é".repeat(200)) else panic("that's the longest")
  for key in db.attempts.all().keys() {
    (_, grower_id, _) = key
    protest = Protest { protester_id: grower_id, grams: 900, reason, at: Moment.epoch() }
    _ = db.attempts.update(key, saved => { saved.protest = protest })
  }

  expect rulings.open_protests(db, "olga", Role.organizer.rank(), now).size == 25_000
  expect access.open_season(db, 1, now) fails e and e.message.ends_with("provisional.")
}
