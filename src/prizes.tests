// Summer closes on March 11, 2027, at 10:00.
import server/scenarios { TestClient, wait }
import ../share/contest { Grams }
import ./account { joined, rename_to, signed_in }
import ./entries { Variety, declaring, entered }
import ./protests { protesting }
import ./rulings { ruling }
import ./seasons { play_a_season }
import ./weighing { latest_attempt, steward, weigh_in }

with scenarios

fn weigh_variety(by: TestClient, grower: TestClient, grams: Grams, variety: Variety) {
  grower.send(declaring(grower, variety))
  by.send(Server.weighing.weigh(latest_attempt(grower), grams))
}

// Returns Summer's cards, each as its prize, name, weight and variety.
fn cards_sent_to(viewer: TestClient) -> List<(Prize, Text, Int, Text)> {
  :final(cards) = viewer.send(Server.prizes.of_season(1)).results else panic("it isn't final")
  cards.map(card => (card.prize, card.name, card.grams, card.variety))
}

test "equal weights share a prize, and leave the next ones unawarded" {
  (weights, expected): (List<Grams>, List<Prize>) = each(
    ([1_500, 1_500, 900, 900, 800], [:joint_winner, :joint_winner, :third, :third]),
    ([1_500, 1_200, 1_200, 900], [:winner, :second, :second]),
    ([9, 9, 9, 9, 8], [:joint_winner, :joint_winner, :joint_winner, :joint_winner]),
    ([1, 0, 0], [:winner]),
  )
  play_a_season(() => {
    names: List<Text> = ["Ann", "Bob", "Cy", "Di", "Eve"]
    sam = steward("Sam")
    for i, grams in reverse weights { weigh_in(sam, entered(names[i]), [grams]) }
    wait(241h)
    expect cards_sent_to(sam)
      == List.filled_by(expected.size, i => (expected[i], names[i], Int(weights[i]), Text("")))
  })
}

test "a card has the attempt that counts, and the name that the board has kept" {
  play_a_season(() => {
    (sam, ann, bob, cy) = (steward("Sam"), entered("Ann"), entered("Bob"), entered("Cy"))
    _ = entered("Di")
    weigh_variety(sam, ann, 2_000, "Big Zac")
    weigh_variety(sam, ann, 1_100, "Domingo")
    weigh_in(sam, bob, [9_000])
    sam.send(Server.weighing.correct(latest_attempt(bob), 1_300))
    weigh_in(sam, cy, [1_800])
    cy.send(declaring(cy))
    wait(241h)
    rename_to(bob, "Robert")
    expect cards_sent_to(cy) == [(:winner, "Bob", 1_300, ""), (:second, "Ann", 1_100, "Domingo")]
  })
}

test "there are no cards until the results are final, and then they follow a ruling" {
  play_a_season(() => {
    (sam, ann, bob) = (steward("Sam"), entered("Ann"), entered("Bob"))
    weigh_variety(sam, ann, 1_500, "Domingo")
    weigh_in(sam, ann, [1_400])
    wait(240h)
    weigh_in(sam, bob, [9_000])
    ann.send(protesting(bob))
    expect ann.send(Server.prizes.of_season(1)).results is :open
    wait(1h)
    expect ann.send(Server.prizes.of_season(1)).results is :provisional
    signed_in("admin").send(ruling(bob, 900))
    expect cards_sent_to(ann) == [(:winner, "Ann", 1_400, ""), (:second, "Bob", 900, "")]
  })
}

test "a season that doesn't exist has no prize-giving" {
  play_a_season(() => {
    expect joined("Ann").send(Server.prizes.of_season(each(0, 2))) fails e and e.kind is :not_found
  })
}
