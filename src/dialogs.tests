// What's in view as a dialog opens, in windows that are too short for all of it.
import test_tabs { BrowserTab, css }
import server/scenarios { TestClient, wait }
import ./helpers/moves { own_row, replying, weigh_in }
import ./helpers/open_season { play_a_season }
import ./helpers/screens { declare_button, open_declare_dialog }
import ./helpers/situations { Dispute, protested_at }

with scenarios, test_tabs

fn is_in_view(tab: BrowserTab, target: Str) -> Bool {
  (frame, box) = (tab.bounding_box(css("dialog")), tab.bounding_box(target))
  frame.y <= box.y and box.y + box.height <= frame.y + frame.height
}

test "a leader on a phone sees what's at stake first, and scrolls past each warning to declare" {
  set_time_limit(2m)
  (width, height) = each((375, 553), (390, 664), (667, 320))
  play_a_season(() => {
    bob = protested_at(2_000).bob
    tab = open_declare_dialog(bob, window: (width, height))
    expect is_in_view(tab, css("dialog h2")) and is_in_view(tab, css("dialog .stats"))
    expect height == 320 or is_in_view(tab, css("dialog .alert", showing: "You're in the lead"))

    (warnings, button) = (tab.bounding_boxes(css("dialog .alert")), "Give up 2,000 g and declare")
    expect warnings.size == 4
    expect warnings.all(it => it.y + it.height <= tab.bounding_box(button).y)
    tab.scroll_by(css("dialog"), 0.0, 1_000.0)
    wait(1s)
    expect is_in_view(tab, button)
    tab.click(button)
    expect own_row(bob).is_waiting
  })
}

test "a chaser on a phone sees at once that their rival's figure can be corrected" {
  play_a_season(() => {
    tab = open_declare_dialog(protested_at(2_000).ann, window: (375, 553))
    warning = css("dialog .alert", showing: "Your best rival's 2,000 g can still be corrected")
    expect is_in_view(tab, warning)
  })
}

test "a stray Enter or space as the dialog opens declares nothing" {
  key = each("enter", "space")
  play_a_season(() => {
    bob = protested_at(2_000).bob
    tab = open_declare_dialog(bob, window: (375, 553))
    for _ in 0..3 { tab.press(key) }
    expect own_row(bob).attempts_left == 2
  })
}

// A browser scrolls a dialog to whatever has the focus, so this can go wrong in any of them.
fn expect_opens_at_top(viewer: TestClient, address: Str, button: Str) {
  tab = viewer.open_tab(address)
  for (width, height) in [(320, 480), (375, 553), (568, 260), (667, 320), (1_280, 400)] {
    tab.resize(width, height)
    tab.click(button)
    wait(1s)
    expect is_in_view(tab, css("dialog h2"))
    tab.press("escape")
  }

  tab.close()
}

type Kind = declaring | record | record_to_protest | invitation | season | new_season

test "each of the app's own dialogs opens at its title, however short the window is" {
  set_time_limit(2m)
  kind = Kind.all[each(0..Kind.all.size)]
  play_a_season(() => {
    Dispute { sam, olga, ann, bob } = protested_at(2_000)
    bob.send(replying(bob))
    weigh_in(sam, ann, [1_600, 1_700])
    match kind {
      :declaring => expect_opens_at_top(bob, "/", declare_button)
      :record => expect_opens_at_top(ann, "/", css("tbody .name", text: "Bob"))
      :record_to_protest => expect_opens_at_top(bob, "/", css("tbody .name", text: "Ann"))
      :invitation => expect_opens_at_top(olga, "/people", "Invite someone")
      :season => expect_opens_at_top(olga, "/seasons", css(".seasons button"))
      :new_season => {
        wait(241h)
        expect_opens_at_top(olga, "/seasons", "Open a season")
      }
    }
  })
}
