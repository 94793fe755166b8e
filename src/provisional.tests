// A closed season's results wait for protests. A scene starts on Monday, March 1, at 9:00, and
// closing is a week later, at 18:00.
import test_tabs
import server/scenarios { TestClient, wait }
import ./account
import ./helpers/accounts { signed_in, steward }
import ./helpers/moves {
  declaring, enter_latest, entered, latest_attempt, protesting, ruling, weigh_in,
}
import ./helpers/open_season { closing_in }
import ./helpers/screens { shown_at, told_to }
import ./main { play }
import ./seasons
import ./weighing
import ./people

with scenarios, test_tabs

const summer = "/seasons/1"

data AtClosing { olga: TestClient, sam: TestClient, ann: TestClient, cy: TestClient }

// Sam competes, with 1,400 g from last week. He enters Ann's 1,500 g at 17:10, and corrects it to
// 1,300 g at 17:59. Cy's attempt is unweighed. The scene then starts, at closing.
fn play_from_closing(scene: fn(AtClosing)) {
  play(() => {
    olga = signed_in("admin")
    olga.send(Server.seasons.open(closing_in(177h)))
    club = AtClosing { olga, sam: steward("Sam"), ann: entered("Ann"), cy: entered("Cy") }
    enter_latest(club.sam)
    weigh_in(olga, club.sam, [1_400])
    club.cy.send(declaring(club.cy))
    wait(176h + 10m)
    weigh_in(club.sam, club.ann, [1_500])
    wait(49m)
    club.sam.send(Server.weighing.correct(latest_attempt(club.ann), 1_300))
    wait(1m)
    scene(club)
  })
}

// Returns what the first season's headline says, and then the top row's marks.
fn verdict(viewer: TestClient) -> List<Text> {
  shown_at(viewer, summer, ".closing dd:last-child, .lead > *, tbody tr:first-child .marks")
}

fn listing(viewer: TestClient) -> List<Text> {
  shown_at(viewer, "/seasons", ".seasons li:last-child p")
}

test "a late correction leaves the results provisional, and a ruling after closing puts them right" {
  play_from_closing(club => {
    AtClosing { olga, sam, ann, cy } = club
    expect verdict(cy) == ["Provisional", "Leading weight", "1,400 g", "Sam", "Leader"]
    expect listing(cy) == ["Closed Mar 8, 2027 · 3 growers · Provisional", "1,400 g Led by Sam"]
    expect shown_at(cy, "/", "tbody .marks") == ["Leader", "", "Can't win Unweighed at closing"]
    expect [copy sam, copy ann, copy cy].map(it => told_to(it, summer)) == [
      "The results are provisional. You lead by 100 g, but a protest could still change a weight.",
      "The results are provisional. You can only win if a protest changes a weight.",
      "Your last attempt wasn't weighed by closing, so it counted as zero.",
    ]
    expect olga.send(Server.weighing.weigh(latest_attempt(cy), 900)) fails e
      and e.message == "Summer has closed, and its results are provisional."
    expect cy.send(protesting(cy)) fails e and e.message == "That attempt hasn't been weighed."

    (protest, upheld, changed) = (protesting(ann), ruling(ann, none), ruling(ann, 1_500))
    olga.send(Server.seasons.open(closing_in(240h, "Autumn")))
    wait(14h)
    ann.send(protest)
    olga.send(Server.people.set_role(sam.send(Server.account.me()).id, :organizer))
    expect sam.send(upheld) fails e and e.message.starts_with("You entered that season")
    wait(2h)
    expect verdict(cy)[0] == "Provisional"
    olga.send(changed)
    expect verdict(cy) == ["The results are final", "Winning weight", "1,500 g", "Ann", "Winner"]
    expect listing(cy) == ["Closed Mar 8, 2027 · 3 growers", "1,500 g Won by Ann"]
    expect (told_to(ann, summer), told_to(sam, summer)) == ("You won!", "You finished 2nd.")
  })
}

test "with no protest, the results are final a day after the last correction" {
  play_from_closing(club => {
    wait(24h - 2m)
    expect verdict(club.cy)[0] == "Provisional"
    wait(1m)
    expect verdict(club.cy)
      == ["The results are final", "Winning weight", "1,400 g", "Sam", "Winner"]
    expect club.ann.send(protesting(club.ann)) fails e and e.kind is :forbidden
  })
}

test "a season whose standing weights are two days old is final at closing" {
  play(() => {
    signed_in("admin").send(Server.seasons.open(closing_in(48h)))
    (sam, ann, bob) = (steward("Sam"), entered("Ann"), entered("Bob"))
    weigh_in(sam, ann, [900])

    // A weight that's been given up holds nothing back, though it's fresh and was protested.
    wait(47h)
    weigh_in(sam, bob, [950])
    ann.send(protesting(bob))
    bob.send(declaring(bob))
    wait(1h)
    expect verdict(ann) == ["The results are final", "Winning weight", "900 g", "Ann", "Winner"]
  })
}

test "a grower behind a final figure is told that they can't win, while another's is in doubt" {
  play(() => {
    signed_in("admin").send(Server.seasons.open(closing_in(48h)))
    (sam, ann, bob, cy) = (steward("Sam"), entered("Ann"), entered("Bob"), entered("Cy"))
    weigh_in(sam, ann, [900])
    weigh_in(sam, bob, [800])
    wait(47h)
    weigh_in(sam, cy, [0])
    wait(1h)
    expect told_to(bob, summer)
      == "The results are provisional. Someone ahead of you has a final figure, so you can't win."
    expect told_to(cy, summer)
      == "The results are provisional. You can only win if a protest changes a weight."
  })
}

test "a season with no weight has no verdict until its protests are settled" {
  (grams, new_grams, headline, told): (Int, Int?, Text, Text) = each(
    (0, none, "Nobody had a weight at closing", "You had no weight at closing."),
    (900, 0, "Nobody finished with a weight", "A ruling left you with no weight."),
  )
  play(() => {
    olga = signed_in("admin")
    olga.send(Server.seasons.open(closing_in(1h)))
    ann = entered("Ann")
    weigh_in(olga, ann, [grams])
    wait(1h)
    expect listing(ann)[1] == if grams == 0 { "No leader yet" } else { "900 g Led by Ann" }
    expect verdict(ann)[3] == if grams == 0 { "Nobody has a weight" } else { "Ann" }
    ann.send(protesting(ann))
    olga.send(ruling(ann, new_grams))
    expect (verdict(ann)[3], told_to(ann, summer)) == (headline, told)
    expect listing(ann)[1] == "No winner"
  })
}

test "each part of a board, and a season's card, follows it from open to provisional to final" {
  play(() => {
    olga = signed_in("admin")
    olga.send(Server.seasons.open(closing_in(1h)))
    weigh_in(olga, entered("Ann"), [900])
    (on_board, on_card) =
      (".prizes, .own h2, .standings hgroup > *, .left", ".top > :is(p, button)")
    expect shown_at(olga, summer, on_board) == [
      "You're organizing",
      "Standings",
      "1 grower · 0 could still pass the leader · 0 stuck",
      "2 left",
    ]
    expect shown_at(olga, "/seasons", on_card) == ["900 g Led by Ann", "Edit"]

    wait(1h)
    expect shown_at(olga, summer, on_board) == [
      "Prize cards",
      "Provisional results",
      "They'll be final once no weight can be protested or is under protest.",
    ]
    expect shown_at(olga, "/seasons", on_card) == ["900 g Led by Ann"]

    wait(24h)
    expect shown_at(olga, summer, on_board) == ["Prize cards", "Results"]
    expect shown_at(olga, "/seasons", on_card) == ["900 g Won by Ann"]
  })
}
