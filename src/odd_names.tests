// Starts on a data folder that a build with a looser rule for names saved, in a scene on March 1.
// At 9:00 Sam weighed everyone in `saved_names`, whose mailboxes are Gil, Hal, Ida, Jo, Ann and
// Bob. Ida protested Bob's 2,000 g, and Sam then corrected it to 200 g.
import test_tabs { BrowserTab, css }
import server/scenarios
import ./account { UserName }
import ./helpers/accounts { rename_to, signed_in }
import ./helpers/moves { latest_board, own_row }
import ./helpers/saved_data { play_from_eleven, with_new_key }

with scenarios, test_tabs

const old_files = embed "data_with_odd_names/"
const saved_names: List<Text> = ["\u{301}", "\u{FFFC}", "I", "Ann\u{FFFC}", "Ann", "Bob"]

test "saved names and protests are as they were" {
  play_from_eleven(old_files, () => {
    bob = signed_in("Bob")
    expect latest_board(bob).rows.map(row => row.name) == saved_names
    expect own_row(bob).attempts[0].protest is some(made)
      and (made.protester, made.grams, made.reason) == ("I", 2_000, "It was 200")
      and made.outcome is :open
  })
}

fn expect_room_to_press(tab: BrowserTab, row_count: Int) {
  boxes = tab.bounding_boxes(css("tbody .name"))
  expect boxes.filter(it => it.width < 24.0 or it.height < 24.0) == [] and boxes.size == row_count
}

test "a grower whose name draws nothing can be protested, and can take another name" {
  set_time_limit(2m)
  width = each(390, 1_280)
  play_from_eleven(old_files, () => {
    (gil, tab) = (signed_in("Gil"), signed_in("Ann").open_tab("/"))
    tab.resize(width, 800)
    expect_room_to_press(tab, saved_names.size)
    tab.click(css("tbody tr:first-child .name"))
    tab.click("Protest this weight")
    tab.type(css("textarea"), "No tomato weighs that.")
    tab.click("Send protest")
    expect own_row(gil).standing.is_under_protest

    own = gil.open_tab("/account")
    own.type("Your name on the board", "Gil")
    own.click("Change name")
    expect own_row(gil).name == "Gil"
  })
}

// The narrowest, the widest, the tallest, one that can't wrap, and one that runs right to left.
const extreme_names: List<Text> = [
  ".",
  "\u{FDFD}".repeat(40),
  "i{"\u{301}\u{316}".repeat(19)}",
  "\u{915}{"\u{93E}".repeat(39)}",
  "\u{627}",
]

test "whatever its name or its neighbor's, each row has 24 by 24 pixels that open its record" {
  set_time_limit(3m)
  width = each(320, 1_280)
  play_from_eleven(old_files, () => {
    (ida, tab) = (signed_in("Ida"), signed_in("Ann").open_tab("/"))
    tab.resize(width, 2_400)
    for name in extreme_names {
      rename_to(with_new_key(ida), UserName.of(name) else panic("it's short enough"))
      tab.reload()
      expect_room_to_press(tab, saved_names.size)

      // This fails if anything else is in the way.
      for row in 1..=saved_names.size {
        for (x, y) in [(1.0, 12.0), (23.0, 12.0), (12.0, 1.0), (12.0, 23.0)] {
          tab.point_at(css("tbody tr:nth-child({row}) .name"), x, y)
        }
      }

      tab.click(css("tbody tr:nth-child(3) .name"))
      tab.click("Protest this weight")
      expect tab.is_visible("Attempt 1: 7,000 g")
      tab.click("Close")
    }
  })
}
