// Summer closes on March 11, 2027, at 10:00.
import test_tabs { BoundingBox, BrowserTab, css }
import server/scenarios { TestClient, anonymous, becomes_true, wait }
import ../share/contest { Grams }
import ./account { UserName }
import ./entries { Variety }
import ./helpers/accounts { joined, rename_to, sign_in_by_form, signed_in, steward }
import ./helpers/moves {
  declaring, enter_latest, entered, latest_attempt, protesting, ruling, weigh_in,
}
import ./helpers/open_season { closing_in, play_a_season }
import ./helpers/screens { open_record, shown_at }
import ./main { play }
import ./seasons { SeasonName }
import ./weighing

with scenarios, test_tabs

// Returns Summer's cards, each as its prize, name, weight and variety.
fn cards_sent_to(viewer: TestClient) -> List<(Prize, Text, Int, Text)> {
  :final(cards) = viewer.send(Server.prizes.of_season(1)).results else panic("it isn't final")
  cards.map(card => (card.prize, card.name, card.grams, card.variety))
}

test "equal weights share a prize, and leave the next ones unawarded" {
  (weights, expected): (List<Grams>, List<Prize>) = each(
    ([1_500, 1_500, 900, 900, 800], [:joint_winner, :joint_winner, :third, :third]),
    ([1_500, 1_200, 1_200, 900], [:winner, :second, :second]),
    ([9, 9, 9, 9, 8], [:joint_winner, :joint_winner, :joint_winner, :joint_winner]),
    ([1, 0, 0], [:winner]),
  )
  play_a_season(() => {
    names: List<Text> = ["Ann", "Bob", "Cy", "Di", "Eve"]
    sam = steward("Sam")
    for i, grams in reverse weights { weigh_in(sam, entered(names[i]), [grams]) }
    wait(241h)
    expect cards_sent_to(sam)
      == List.filled_by(expected.size, i => (expected[i], names[i], Int(weights[i]), Text("")))
  })
}

test "a card has the attempt that counts, and the name that the board has kept" {
  play_a_season(() => {
    (sam, ann, bob, cy) = (steward("Sam"), entered("Ann"), entered("Bob"), entered("Cy"))
    _ = entered("Di")
    weigh_in(sam, ann, [2_000], "Big Zac")
    weigh_in(sam, ann, [1_100], "Domingo")
    weigh_in(sam, bob, [9_000])
    sam.send(Server.weighing.correct(latest_attempt(bob), 1_300))
    weigh_in(sam, cy, [1_800])
    cy.send(declaring(cy))
    wait(241h)
    rename_to(bob, "Robert")
    expect cards_sent_to(cy) == [(:winner, "Bob", 1_300, ""), (:second, "Ann", 1_100, "Domingo")]
  })
}

test "there are no cards until the results are final, and then they follow a ruling" {
  play_a_season(() => {
    (sam, ann, bob) = (steward("Sam"), entered("Ann"), entered("Bob"))
    weigh_in(sam, ann, [1_500], "Domingo")
    weigh_in(sam, ann, [1_400])
    wait(240h)
    weigh_in(sam, bob, [9_000])
    ann.send(protesting(bob))
    expect ann.send(Server.prizes.of_season(1)).results is :open
    wait(1h)
    expect ann.send(Server.prizes.of_season(1)).results is :provisional
    signed_in("admin").send(ruling(bob, 900))
    expect cards_sent_to(ann) == [(:winner, "Ann", 1_400, ""), (:second, "Bob", 900, "")]
  })
}

test "a season that doesn't exist has no prize-giving" {
  play_a_season(() => {
    expect joined("Ann").send(Server.prizes.of_season(each(0, 2))) fails e and e.kind is :not_found
  })
}

// ## The page

const summers_cards = "/seasons/1/prizes"

// Returns each card's lines, below the contest's name.
fn cards_on(tab: BrowserTab) -> List<List<Text>> {
  List.filled_by(tab.count(css(".sheet")), i => {
    tab.texts(css(".sheet:nth-child({i + 1}) :is(h2, p):not(.contest)"))
  })
}

// Ann, Bob, Cy and Di finished in that order, last month. This returns Di.
fn after_summer() -> TestClient {
  sam = steward("Sam")
  weigh_in(sam, entered("Di"), [800])
  weigh_in(sam, entered("Cy"), [900], " \u{a0}\u{200b}")
  weigh_in(sam, entered("Bob"), [1_200])
  weigh_in(sam, entered("Ann"), [1_500], "Domingo")
  wait(32 * 24h)
  signed_in("Di")
}

test "a closed season's board leads to a card for each of the top three" {
  play_a_season(() => {
    tab = after_summer().open_tab(each("/", "/seasons/1"))
    tab.click("Prize cards")
    expect tab.address() == summers_cards
    expect cards_on(tab) == [
      ["Summer", "Winner", "Ann", "1,500 g", "Domingo", "Closed March 11, 2027"],
      ["Summer", "Second prize", "Bob", "1,200 g", "Closed March 11, 2027"],
      ["Summer", "Third prize", "Cy", "900 g", "Closed March 11, 2027"],
    ]
    expect tab.count(css(".variety")) == 1
  })
}

test "a variety that's only a soft hyphen gets no line on a card, though it does in the record" {
  (variety, card_lines, record_lines): (Variety, Int, Int) =
    each(("\u{200B}", 0, 0), ("\u{AD}", 0, 1), ("\u{2800}", 1, 1))
  play_a_season(() => {
    ann = entered("Ann")
    weigh_in(steward("Sam"), ann, [900], variety)
    wait(241h)
    expect ann.open_tab(summers_cards).count(css(".variety")) == card_lines
    expect open_record(ann, "Ann").count(css("dialog article p:not(.muted)")) == record_lines
  })
}

test "joint winners each get a card that says so" {
  play_a_season(() => {
    sam = steward("Sam")
    for name in ["Bob", "Ann"] { weigh_in(sam, entered(name), [1_500]) }
    wait(241h)
    expect shown_at(sam, summers_cards, ".sheet :is(h2, .grower)")
      == ["Joint winner", "Ann", "Joint winner", "Bob"]
  })
}

test "a season in which nobody has a weight says that there are no prizes" {
  play_a_season(() => {
    sam = steward("Sam")
    if each(true, false) { weigh_in(sam, entered("Ann"), [0]) }
    wait(241h)
    expect shown_at(sam, summers_cards, ".sheet, .empty, main button")
      == ["There are no prizes, since nobody finished with a weight."]
  })
}

test "an open season has no link and no cards, and the one before keeps its own" {
  play_a_season(() => {
    di = after_summer()
    signed_in("admin").send(Server.seasons.open(closing_in(240h, "Autumn")))
    ann = signed_in("Ann")
    enter_latest(ann)
    weigh_in(signed_in("Sam"), ann, [1_700])
    expect not di.open_tab("/").is_visible("Prize cards")
    expect shown_at(di, "/seasons/2/prizes", ".sheet, .empty, main button")
      == ["This season hasn't closed, so it has no prize cards yet."]
    expect shown_at(di, summers_cards, ".sheet .weight") == ["1,500 g", "1,200 g", "900 g"]
  })
}

test "a visitor is asked to sign in, and is sent no name or weight until then" {
  play_a_season(() => {
    _ = after_summer()
    tab = anonymous().open_tab(summers_cards)
    expect tab.is_visible("Sign in")
    for secret in ["Ann", "Domingo", "1,500", "1500"] {
      expect not tab.screen().contains(secret) and not tab.received_text().contains(secret)
    }

    sign_in_by_form(tab, "di", "a-password")
    expect cards_on(tab).size == 3
  })
}

test "a provisional season has the link, and its cards appear once the results are final" {
  play_a_season(() => {
    (sam, ann) = (steward("Sam"), entered("Ann"))
    wait(240h)
    weigh_in(sam, ann, [1_500])
    wait(24h - 1m)
    tab = sam.open_tab("/")
    tab.click("Prize cards")
    expect tab.texts(css(".sheet, .empty, main button")) == [
      "The results are provisional, since a protest could still change a weight. The cards will be here once the results are final.",
    ]
    expect becomes_true(65s, () => tab.texts(css(".sheet h2")) == ["Winner"])
  })
}

test "on paper there's nothing but the cards, each as large as the sheet" {
  play_a_season(() => {
    tab = after_summer().open_tab(summers_cards)
    tab.click("Print")
    tab.resize(794, 1_123)
    tab.set_printing(true)
    expect tab.texts(css("header, nav, a, button, h1")) == []
    expect tab.bounding_boxes(css(".sheet")).map(box => (box.x, box.y, box.width, box.height)) == [
      (0.0, 0.0, 794.0, 1_123.0), (0.0, 1_123.0, 794.0, 1_123.0), (0.0, 2_246.0, 794.0, 1_123.0),
    ]
  })
}

// Every text is as long as it can be, in the widest of letters, with nowhere to break.
fn longest_card() -> BrowserTab {
  organizer = signed_in("admin")
  name = SeasonName.of("W".repeat(60)) else panic("that's the longest")
  organizer.send(Server.seasons.open(closing_in(1h, name)))
  ann = entered("Ann")
  rename_to(ann, UserName.of("W".repeat(40)) else panic("that's the longest"))
  weigh_in(organizer, ann, [20_000], Variety.of("W".repeat(40)) else panic("that's the longest"))
  wait(24h)
  ann.open_tab(summers_cards)
}

fn is_inside(inner: BoundingBox, outer: BoundingBox) -> Bool {
  outer.x <= inner.x
    and inner.x + inner.width <= outer.x + outer.width
    and outer.y <= inner.y
    and inner.y + inner.height <= outer.y + outer.height
}

fn expect_nothing_cut_off(tab: BrowserTab) {
  expect not tab.overflows_horizontally(css("html, .frame, .frame :is(h2, p)"))
  (frame, lines) = (tab.bounding_box(css(".frame")), tab.bounding_boxes(css(".frame :is(h2, p)")))
  expect is_inside(frame, tab.bounding_box(css(".sheet")))
  expect lines.size == 7 and lines.all(line => is_inside(line, frame))
}

test "the longest card fits a phone" {
  play(() => {
    tab = longest_card()
    tab.resize(390, 800)
    expect_nothing_cut_off(tab)
    expect cards_on(tab) == [
      [
        "W".repeat(60),
        "Winner",
        "W".repeat(40),
        "20,000 g",
        "W".repeat(40),
        "Closed March 1, 2027",
      ],
    ]
  })
}

// These are A4, US Letter and A5 in pixels, and then Letter on its side.
test "the longest card fits a sheet" {
  play(() => {
    tab = longest_card()
    tab.set_printing(true)
    for (width, height) in [(794, 1_123), (816, 1_056), (559, 794), (1_056, 816)] {
      tab.resize(width, height)
      expect tab.bounding_box(css(".sheet")).height == F64(height)
      expect_nothing_cut_off(tab)
    }
  })
}
