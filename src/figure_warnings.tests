// What the dialog for declaring says about corrections and protests. A scene starts at 9:00.
import test_tabs { BrowserTab, css }
import server/scenarios { TestClient, becomes_true, wait }
import ./helpers/accounts { signed_in, steward }
import ./helpers/moves { declaring, entered, latest_attempt, own_row, protesting, ruling, weigh_in }
import ./helpers/open_season { closing_in, play_a_season }
import ./helpers/screens { open_declare_dialog }
import ./helpers/situations { Dispute, protested_at }
import ./main { play }
import ./seasons
import ./weighing

with scenarios, test_tabs

fn warnings(tab: BrowserTab) -> List<Text> { tab.texts(css("dialog .of-figure")) }

fn warnings_to(grower: TestClient) -> List<Text> {
  tab = open_declare_dialog(grower)
  shown = warnings(tab)
  tab.close()
  shown
}

// Ann's 1,500 g was entered at 9:00 and Bob's 9,000 g at 12:00, and it's now 12:10. This returns
// Sam, Ann and Bob.
fn after_a_slip() -> (TestClient, TestClient, TestClient) {
  (sam, ann, bob) = (steward("Sam"), entered("Ann"), entered("Bob"))
  weigh_in(sam, ann, [1_500])
  wait(3h)
  weigh_in(sam, bob, [9_000])
  wait(10m)
  (sam, ann, bob)
}

test "a grower is told until when the best rival's figure can be corrected, and may declare" {
  (length, until) = each((241h, "1:00 PM"), (3h + 30m, "12:30 PM"))
  play(() => {
    signed_in("admin").send(Server.seasons.open(closing_in(length)))
    (_, ann, _) = after_a_slip()
    tab = open_declare_dialog(ann)
    expect warnings(tab) == ["Your best rival's 9,000 g can still be corrected until {until}."]
    tab.click("Give up 1,500 g and declare")
    expect own_row(ann).is_waiting
  })
}

test "a warning leaves an open dialog when its hour is up, and that stops no declaration" {
  play_a_season(() => {
    (_, ann, _) = after_a_slip()
    wait(49m)
    tab = open_declare_dialog(ann)
    expect warnings(tab).size == 1
    expect becomes_true(65s, () => warnings(tab).is_empty())
    wait(1s)
    tab.click("Give up 1,500 g and declare")
    expect own_row(ann).is_waiting
  })
}

test "there's no warning about a figure that has been corrected" {
  play_a_season(() => {
    (sam, ann, bob) = after_a_slip()
    sam.send(Server.weighing.correct(latest_attempt(bob), each(900, 1_900)))
    expect warnings_to(ann) == [] and warnings_to(bob) == []
  })
}

test "rivals who share the best figure give the latest time, and a grower's own has its own hour" {
  play_a_season(() => {
    (sam, ann, bob, cy) = (steward("Sam"), entered("Ann"), entered("Bob"), entered("Cy"))
    rivals = if each(true, false) { [bob, cy] } else { [cy, bob] }
    wait(3h)
    weigh_in(sam, rivals[0], [2_000])
    wait(20m)
    weigh_in(sam, rivals[1], [2_000])
    wait(5m)
    weigh_in(sam, ann, [150])
    wait(5m)
    own: Text = "Declaring ends the chance to correct your 150 g."
    expect warnings_to(ann)
      == ["Your best rival's 2,000 g can still be corrected until 1:20 PM.", own]
    wait(52m)
    expect warnings_to(ann) == [own]
    wait(3m)
    expect warnings_to(ann) == []
  })
}

test "a shared figure is warned of while any rival's can be corrected, whatever the grower's own" {
  play_a_season(() => {
    (sam, ann, bob, cy) = (steward("Sam"), entered("Ann"), entered("Bob"), entered("Cy"))
    weigh_in(sam, bob, [2_000])
    wait(20m)
    weigh_in(sam, cy, [200])
    sam.send(Server.weighing.correct(latest_attempt(cy), 2_000))
    weigh_in(sam, ann, [2_000])
    expect warnings_to(ann) == [
      "Your best rival's 2,000 g can still be corrected until 10:00 AM.",
      "Declaring ends the chance to correct your 2,000 g.",
    ]
  })
}

test "a rival's zero, lighter or given-up figure gets no warning, but a grower's own zero does" {
  play_a_season(() => {
    (sam, ann, bob, cy) = (steward("Sam"), entered("Ann"), entered("Bob"), entered("Cy"))
    weigh_in(sam, bob, [0])
    expect warnings_to(ann) == []
    expect warnings_to(bob) == ["Declaring ends the chance to correct your 0 g."]

    weigh_in(sam, cy, [2_000])
    wait(1h)
    weigh_in(sam, bob, [1_999])
    expect warnings_to(ann) == []
    bob.send(declaring(bob))
    cy.send(declaring(cy))
    expect warnings_to(ann) == []
  })
}

// ## Protests

const rivals_protest: Text =
  "Your best rival's 2,000 g is under protest, and a ruling could change it."

test "both sides of a protest are warned of it, and either may declare" {
  (is_bob, warning, button): (Bool, Text, Text) = each(
    (false, rivals_protest, "Give up 1,500 g and declare"),
    (
      true,
      "Declaring ends the protest of your 2,000 g, with no ruling.",
      "Give up 2,000 g and declare",
    ),
  )
  play_a_season(() => {
    Dispute { ann, bob, .. } = protested_at(2_000)
    grower = if is_bob { bob } else { ann }
    wait(1h)
    tab = open_declare_dialog(grower)
    expect warnings(tab) == [warning]
    tab.click(button)
    expect own_row(grower).is_waiting
  })
}

test "a protest that comes while the dialog is open stops no declaration" {
  play_a_season(() => {
    (sam, ann, bob, cy) = (steward("Sam"), entered("Ann"), entered("Bob"), entered("Cy"))
    for rival in [copy bob, copy cy] { weigh_in(sam, rival, [2_000]) }
    wait(1h)
    tab = open_declare_dialog(ann)
    bob.send(protesting(if each(true, false) { bob } else { cy }))
    expect becomes_true(5s, () => warnings(tab) == [rivals_protest])
    wait(1s)
    tab.click("Declare")
    expect own_row(ann).is_waiting
  })
}

test "there's no warning of a lighter rival's protest, or about a weight that's been ruled on" {
  play_a_season(() => {
    Dispute { olga, ann, bob, .. } = protested_at(2_000)
    bob.send(protesting(ann))
    olga.send(ruling(bob, none))
    expect warnings_to(entered("Cy")) == []
  })
}

// Where a line breaks depends on the font, so this tries narrower and wider phones too.
test "no weight in the dialog is split from its g on a phone" {
  play_a_season(() => {
    Dispute { ann, bob, .. } = protested_at(2_000)
    bob.send(protesting(ann))
    tab = open_declare_dialog(bob)
    weights = tab.texts(css("dialog .grams"))
    expect weights == ["2,000 g", "1,500 g", "1,500 g", "1,500 g", "2,000 g", "2,000 g", "2,000 g"]

    // The dialog has no weight but those.
    expect tab.texts(css("dialog"))[0].split_text("00 g").list().size == weights.size + 1

    for width in 320..=430 by 10 {
      tab.resize(width, 800)
      expect tab.bounding_boxes(css("dialog .grams")).all(box => box.height < 30.0)
      expect not tab.overflows_horizontally(css("dialog"))
    }
  })
}
