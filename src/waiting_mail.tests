// Starts on a data folder that an earlier build saved at 9:00 on March 1, with the mail relay down:
// - Sam entered 9,000 g for Bob and corrected it to 2,000 g. Ann protested, and it was ruled 200 g.
// - He then entered 1,500 g for Ann, who declared her second attempt.
import server/scenarios { checkpoint, wait }
import ./helpers/inbox { mail_to }
import ./helpers/saved_data { start_at_eleven }
import ./main { run_scene }

const old_files = embed "data_with_waiting_mail/"

test "each kind of mail that an earlier build left waiting still goes" with scenarios {
  run_scene(autostart: false, () => {
    since = checkpoint()
    start_at_eleven(old_files)
    wait(30m)
    first_lines =
      ["bob", "ann", "sam", "admin"].map(name => { mail_to(name, since).map(it => it[0]).sorted() })

    expect first_lines == [
      [
        "Ann protested the 2,000 g of your attempt 1 in Summer.",
        "Organizer changed your attempt 1 in Summer from 2,000 g to 200 g.",
        "Sam corrected your attempt 1 in Summer from 9,000 g to 2,000 g.",
        "Sam entered 9,000 g for your attempt 1 in Summer.",
      ],
      [
        "Organizer changed Bob's attempt 1 in Summer from 2,000 g to 200 g.",
        "Sam entered 1,500 g for your attempt 1 in Summer.",
      ],
      ["Ann has declared attempt 2."],
      ["Ann has declared attempt 2.", "Ann protested the 2,000 g of Bob's attempt 1 in Summer."],
    ]
  })
}
