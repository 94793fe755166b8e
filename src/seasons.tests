import json
import test_tabs { css, open_blank_tab }
import time
import server/scenarios { TestClient, becomes_true, wait }
import ./helpers/accounts { joined, sign_in_by_form, signed_in, steward }
import ./helpers/moves { declaring, entered, latest_board, own_row }
import ./helpers/open_season { closing_in, play_a_season }
import ./helpers/situations { mid_season }
import ./main { play }

test "the next season can open only once the last has closed" with scenarios {
  play(() => {
    organizer = signed_in("admin")
    organizer.send(Server.seasons.open(closing_in(1h)))
    expect organizer.send(Server.seasons.open(closing_in(9h, "Autumn"))) fails e
      and e.message == "Summer is still open. The next season can start once it closes."
    wait(1h)
    organizer.send(Server.seasons.open(closing_in(9h, "Autumn")))
    listed = organizer.send(Server.seasons.list())
    expect listed.map(season => (season.number, season.is_open)) == [(2, true), (1, false)]
  })
}

test "a season can't close in the past, or over a year from now" with scenarios {
  play(() => {
    organizer = signed_in("admin")
    for length in [-1h, 0s, 367 * 24h] {
      expect organizer.send(Server.seasons.open(closing_in(length))) fails e
        and e.field == "closes_at"
    }

    organizer.send(Server.seasons.open(closing_in(366 * 24h)))
  })
}

test "a season's name can have 60 characters and no more, however many bytes they take"
    with scenarios {
  play(() => {
    admin = signed_in("admin")
    statuses = [61, 60].map(length => {
      name = "é".repeat(length)
      body = json.fill(`{"details": {"name": ?, "closes_at": "2027-04-01T00:00:00Z"}}`, name)
      admin.post("/_calls/seasons/open", body).status()
    })

    expect statuses == [400, 200] and latest_board(admin).name == "é".repeat(60)
  })
}

fn change_to(by: TestClient, details: Details) {
  saved = by.send(Server.seasons.list())[0].details
  _ = by.send(Server.seasons.update(1, Edit.of(saved, details)))
}

test "closing can move until the first declaration, and the name until closing" with scenarios {
  play_a_season(() => {
    (organizer, ann, sooner) = (signed_in("admin"), entered("ann"), closing_in(48h))
    expect change_to(organizer, closing_in(-1h)) fails e and e.field == "closes_at"
    change_to(organizer, sooner)
    ann.send(declaring(ann))
    expect change_to(organizer, closing_in(each(24h, 72h))) fails e
      and e.message == "Someone has declared an attempt, so closing can't move any more."
    change_to(organizer, Details { ..sooner, name: "June" })
    wait(48h)
    expect change_to(organizer, closing_in(24h)) fails e
      and e.message == "June has closed, and its results are final."
  })
}

test "a declaration is refused if closing has moved since the grower's screen showed it"
    with scenarios {
  play_a_season(() => {
    ann = entered("ann")
    with_ten_days_to_go = declaring(ann)
    change_to(signed_in("admin"), closing_in(each(1m, 300h)))
    expect ann.send(with_ten_days_to_go) fails e and e.code == "changed_elsewhere"
    expect not ann.send(Server.seasons.list())[0].is_closing_fixed
    ann.send(declaring(ann))
  })
}

// ## Through the page

test "a steward sees the seasons, but can't open or edit one" with scenarios, test_tabs {
  play(() => {
    sam = steward("Sam")
    expect not sam.open_tab(each("/", "/seasons")).is_visible("Open a season")
    expect sam.send(Server.seasons.open(closing_in(1h))) fails e and e.kind is :forbidden
    signed_in("admin").send(Server.seasons.open(closing_in(1h)))
    tab = sam.open_tab("/seasons")
    expect tab.is_visible("No leader yet") and not tab.is_visible("Edit")
    expect change_to(sam, closing_in(2h)) fails e and e.kind is :forbidden
  })
}

test "an organizer opens a season that closes by their own clock" with scenarios, test_tabs {
  play(() => {
    tab = open_blank_tab()
    tab.set_time_zone("Europe/Berlin")
    tab.visit(each("/", "/seasons"))
    sign_in_by_form(tab, "admin", "a-password")
    tab.click("Open a season")
    tab.type("Name", "Spring")
    tab.type("Closes at", "2026-04-01T18:00")
    tab.click("Open it")
    expect tab.is_visible("That time has already passed.")
    tab.type("Closes at", "2027-04-01T18:00")
    tab.click("Open it")
    expect tab.texts(css(".closing dd")) == ["31 days", "Apr 1, 2027, 6:00 PM"]
    expect latest_board(joined("Ann")).closes_at == time.parse("2027-04-01T16:00:00Z")
  })
}

test "a declaration locks closing in a form that's already open" with scenarios, test_tabs {
  play_a_season(() => {
    (ann, tab) = (entered("Ann"), signed_in("admin").open_tab("/seasons"))
    tab.click("Edit")
    tab.type("Closes at", "2027-03-20T12:00")
    tab.click("Save")
    tab.click("Edit")
    tab.type("Name", "High summer")
    tab.type("Closes at", "2027-03-25T12:00")
    ann.send(declaring(ann))
    expect becomes_true(5s, () => tab.is_disabled("Closes at"))
    wait(1s)
    tab.click("Save")
    expect tab.texts(css("li hgroup > *")) == ["High summer", "Closes Mar 20, 2027 · 1 grower"]
  })
}

test "a grower is stopped once if closing moves while they're confirming"
    with scenarios, test_tabs {
  play_a_season(() => {
    ann = entered("Ann")
    tab = ann.open_tab("/")
    tab.click("Declare attempt 1 of 3")
    change_to(signed_in("admin"), closing_in(5m))
    expect becomes_true(5s, () => tab.has_text(css("dialog"), "before Mar 1, 2027, 9:05 AM."))
    wait(1s)
    tab.click("Declare")
    expect tab.has_text(css("dialog"), "changed") and not own_row(ann).is_waiting
    tab.click("Declare")
    expect own_row(ann).is_waiting
  })
}

test "past seasons keep their winners and their boards" with scenarios, test_tabs {
  play_a_season(() => {
    ann = mid_season().ann
    wait(241h)
    signed_in("admin").send(Server.seasons.open(closing_in(24h, "Autumn")))
    tab = ann.open_tab("/seasons")
    expect tab.texts(css("li hgroup p"))
      == ["Closes Mar 12, 2027 · 0 growers", "Closed Mar 11, 2027 · 6 growers"]
    expect tab.texts(css(".top p")) == ["No leader yet", "1,600 g Won by Ann"]
    tab.click("Summer")
    expect tab.is_visible("You won!")
  })
}
