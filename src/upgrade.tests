// Starts on a data folder that the last build without protests saved, in a scene on March 1:
// - At 9:00 Sam entered 1,500 g for Ann in Summer, which closed at 10:00.
// - At 10:50 he entered 160 g for her in Autumn, and Bob declared.
import calls { Seen }
import test_tabs
import server/scenarios { wait }
import ./attempt { AttemptId }
import ./disputed { Disputed }
import ./helpers/accounts { signed_in }
import ./helpers/inbox { mail_to, once_mail_has_gone }
import ./helpers/moves { latest_attempt, own_row, protesting }
import ./helpers/saved_data { play_from_eleven, with_new_key }
import ./helpers/screens { shown_at }
import ./protests
import ./weighing

with scenarios, test_tabs

const old_files = embed "data_before_protests/"

const too_old = "That weight was entered before there were protests."

test "a season that closed before the upgrade stays final" {
  play_from_eleven(old_files, () => {
    ann = signed_in("Ann")
    expect shown_at(ann, "/seasons", ".seasons li:last-child p")
      == ["Closed Mar 1, 2027 · 2 growers", "1,500 g Won by Ann"]
    expect shown_at(ann, "/seasons/1", ".prospects") == ["You won!"]
    in_summer =
      Seen.of(Disputed { id: AttemptId { ..latest_attempt(ann), season: 1 }, grams: 1_500 })
    expect with_new_key(signed_in("Bob"))
        .send(Server.protests.protest(in_summer, "Too heavy")) fails e
      and e.message == too_old
  })
}

test "a weight from before the upgrade can be corrected, but never protested" {
  play_from_eleven(old_files, () => {
    (sam, ann) = (signed_in("sam"), signed_in("Ann"))
    expect with_new_key(ann).send(protesting(ann)) fails e and e.message == too_old
    since = once_mail_has_gone()
    with_new_key(sam).send(Server.weighing.correct(latest_attempt(ann), 1_600))
    expect own_row(ann).standing.grams == 1_600
    expect with_new_key(ann).send(protesting(ann)) fails e and e.message == too_old
    wait(1m)
    expect mail_to("ann", since) == [
      [
        "Sam corrected your attempt 1 in Autumn from 160 g to 1,600 g.",
        "https://app.example/seasons/2",
      ],
    ]
  })
}

test "an attempt that was waiting at the upgrade can be protested once it's weighed" {
  play_from_eleven(old_files, () => {
    bob = signed_in("Bob")
    with_new_key(signed_in("sam")).send(Server.weighing.weigh(latest_attempt(bob), 900))
    with_new_key(signed_in("Ann")).send(protesting(bob))
    expect own_row(bob).standing.is_under_protest
  })
}
