// What's in view as a dialog opens, in windows that are too short for all of it.
import test_tabs { BrowserTab, css }
import server/scenarios { TestClient, wait }
import ./entries { own_row }
import ./rulings { protested_at }
import ./seasons { play_a_season }

with scenarios, test_tabs

const declare_button = css(".own > button")

fn open_dialog(viewer: TestClient, button: Str, width: Int, height: Int) -> BrowserTab {
  tab = viewer.open_tab("/")
  tab.resize(width, height)
  tab.click(button)
  wait(1s)
  tab
}

fn is_in_view(tab: BrowserTab, target: Str) -> Bool {
  (frame, box) = (tab.bounding_box(css("dialog")), tab.bounding_box(target))
  frame.y <= box.y and box.y + box.height <= frame.y + frame.height
}

test "a leader on a phone sees what's at stake first, and scrolls past each warning to declare" {
  (width, height) = each((375, 553), (390, 664), (667, 320))
  play_a_season(() => {
    bob = protested_at(2_000).bob
    tab = open_dialog(bob, declare_button, width, height)
    expect is_in_view(tab, css("dialog h2")) and is_in_view(tab, css("dialog .stats"))
    expect height == 320 or is_in_view(tab, css("dialog .alert", showing: "You're in the lead"))

    (warnings, button) = (tab.bounding_boxes(css("dialog .alert")), "Give up 2,000 g and declare")
    expect warnings.size == 4
    expect warnings.all(it => it.y + it.height <= tab.bounding_box(button).y)
    tab.scroll_by(css("dialog"), 0.0, 1_000.0)
    wait(1s)
    expect is_in_view(tab, button)
    tab.click(button)
    expect own_row(bob).is_waiting
  })
}

test "a chaser on a phone sees at once that their rival's figure can be corrected" {
  play_a_season(() => {
    tab = open_dialog(protested_at(2_000).ann, declare_button, 375, 553)
    warning = css("dialog .alert", showing: "Your best rival's 2,000 g can still be corrected")
    expect is_in_view(tab, warning)
  })
}

test "a stray Enter or space as the dialog opens declares nothing" {
  key = each("enter", "space")
  play_a_season(() => {
    bob = protested_at(2_000).bob
    tab = open_dialog(bob, declare_button, 375, 553)
    for _ in 0..3 { tab.press(key) }
    expect own_row(bob).attempts_left == 2
  })
}
