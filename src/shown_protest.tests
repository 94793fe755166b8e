// What everyone sees of a protest. A scene starts on Monday, March 1, at 9:00.
import test_tabs { css }
import server/scenarios { TestClient, kill, start, wait }
import ./helpers/accounts { joined, organizer, rename_to, steward }
import ./helpers/moves {
  declaring, entered, latest_attempt, protesting, replying, ruling, weigh_in,
}
import ./helpers/open_season { play_a_season }
import ./helpers/screens { open_record, shown_at }
import ./helpers/situations { Dispute, protested_at }
import ./weighing

with scenarios, test_tabs

// Returns each line of that grower's record in the newest season.
fn record_lines(viewer: TestClient, name: Str) -> List<Text> {
  tab = open_record(viewer, name)
  lines = tab.texts(css("dialog article :is(h3, p, blockquote)"))
  tab.close()
  lines
}

test "a typing slip is protested and put right, and everyone sees both figures and both reasons" {
  play_a_season(() => {
    (sam, olga, ann, bob) = (steward("Sam"), organizer("Olga"), entered("Ann"), entered("Bob"))
    weigh_in(sam, bob, [900])
    weigh_in(sam, ann, [160])
    wait(5h)
    ann.send(protesting(ann, "It was 1,600 g."))
    expect shown_at(bob, "/", "tbody :is(.name, .weight, .marks)")
      == ["Bob", "900 g", "Leader", "Ann", "160 g", "Could pass Under protest"]
    expect record_lines(bob, "Ann").last()
      == "Waiting for a ruling, and lapses on Mar 4, 2027, 2:00 PM"

    wait(1h)
    olga.send(ruling(ann, 1_600, "A zero was dropped."))
    expect shown_at(bob, "/", "tbody tr:first-child :is(.name, .weight, .left, .marks)")
      == ["Ann", "1,600 g", "2 left", "Leader"]
    expect record_lines(bob, "Ann") == [
      "Attempt 1: 1,600 g",
      "Declared Mar 1, 2027, 9:00 AM",
      "Weighed by Sam, Mar 1, 2027, 9:00 AM",
      "160 g protested by Ann, Mar 1, 2027, 2:00 PM",
      "It was 1,600 g.",
      "Changed from 160 g to 1,600 g by Olga, Mar 1, 2027, 3:00 PM",
      "A zero was dropped.",
    ]
    expect shown_at(bob, "/", ".news p")[..3] == [
      "Ann had 160 g changed to 1,600 g by Olga",
      "Ann protested their own 160 g",
      "Ann weighed in at 160 g",
    ]
  })
}

test "the record and the news keep each figure of a weight that was protested, corrected and ruled on" {
  (new_grams, corrected, ruled, in_the_news): (Int?, Text, Text, Text) = each(
    (none, "", "900 g left standing", "left standing"),
    (950, "to 900 g ", "Changed from 900 g to 950 g", "changed to 950 g"),
  )
  play_a_season(() => {
    Dispute { sam, olga, bob, .. } = protested_at(9_000)
    wait(10m)
    sam.send(Server.weighing.correct(latest_attempt(bob), 900))
    wait(10m)
    bob.send(replying(bob))
    wait(10m)
    olga.send(ruling(bob, new_grams))
    spectator = joined("Cy")
    expect record_lines(spectator, "Bob")[3..] == [
      "Corrected from 9,000 g {corrected}at 9:10 AM",
      "9,000 g protested by Ann, Mar 1, 2027, 9:00 AM",
      "That's not what the scale said.",
      "The grower replied, Mar 1, 2027, 9:20 AM",
      "It was weighed twice.",
      "{ruled} by Olga, Mar 1, 2027, 9:30 AM",
      "I checked the slip.",
    ]
    expect shown_at(spectator, "/", ".news p")[..4] == [
      "Bob had 900 g {in_the_news} by Olga",
      "Bob had 9,000 g corrected to 900 g",
      "Bob had 9,000 g protested by Ann",
      "Bob weighed in at 9,000 g",
    ]
  })
}

test "a protest is ended by the grower's declaration, unless it has already lapsed" {
  (delay, ending) = each(
    (72h - 1m, "Ended by the grower's next declaration, Mar 4, 2027, 8:59 AM"),
    (72h, "Lapsed with no ruling, so the figure stood, Mar 4, 2027, 9:00 AM"),
  )
  play_a_season(() => {
    Dispute { ann, bob, .. } = protested_at(2_000)
    wait(delay)
    bob.send(declaring(bob))
    expect shown_at(ann, "/", "tbody .marks") == ["Leader", "Could pass Awaiting a steward"]
    wait(24h)
    expect record_lines(ann, "Bob")[5] == ending
  })
}

test "a closed season shows a protester's name at closing, and a new organizer's at their ruling" {
  play_a_season(() => {
    (sam, pat, ann, bob) = (steward("Sam"), organizer("Pat"), entered("Ann"), entered("Bob"))
    wait(240h)
    for grower in [copy ann, copy bob] { weigh_in(sam, grower, [900]) }
    wait(1h)
    rename_to(ann, "Ann Lee")
    for grower in [copy ann, copy bob] { ann.send(protesting(grower)) }
    rename_to(pat, "Patricia")
    pat.send(ruling(bob, none))
    rename_to(pat, "P. Lee")
    pat.send(ruling(ann, none))
    kill()
    start([])
    for name in ["Ann", "Bob"] {
      lines = record_lines(bob, name)
      expect lines[3].starts_with("900 g protested by Ann,")
      expect lines[5].starts_with("900 g left standing by Patricia,")
    }
  })
}
