import test_tabs { css }
import server/scenarios { TestClient, kill, start, wait }
import ./account
import ./board
import ./helpers/accounts { rename_to, signed_in, steward }
import ./helpers/moves { enter_latest, entered, weigh_in }
import ./helpers/open_season { closing_in, play_a_season }
import ./people
import ./seasons
import ./state { Entry, Season }

test "a closed season shows the names that people had at closing" with scenarios, test_tabs {
  play_a_season(() => {
    (sam, ann, bob) = (steward("Sam"), entered("Ann"), entered("Bob"))
    weigh_in(sam, ann, [1_500])
    wait(1m)
    weigh_in(sam, bob, [900])
    wait(241h)
    rename_to(ann, "Ann Lee")
    rename_to(bob, "Ann")
    rename_to(sam, "Bob")
    kill()
    start([])

    tab = bob.open_tab("/")
    expect tab.texts(css("tbody .name")) == ["Ann", "Bob"]
    expect tab.texts(css("tbody .weight")) == ["1,500 g", "900 g"]
    expect tab.texts(css("tbody .is-you .name")) == ["Bob"]
    expect tab.texts(css(".lead dd")) == ["1,500 g", "Ann"]
    expect tab.texts(css(".bench span")) == ["1st · Ann", "2nd · Bob"]
    expect tab.texts(css(".news strong")) == ["Bob", "Bob", "Ann", "Ann"]
    for name in ["Ann", "Bob"] {
      tab.click(css("tbody .name", text: name))
      expect tab.texts(css("dialog h2")) == [name] and tab.texts(css("dialog bdi")) == ["Sam"]
      tab.click("Close")
    }

    tab.visit("/seasons")
    expect tab.texts(css(".top p")) == ["1,500 g Won by Ann"]
  })
}

// Returns the first row's grower, and who weighed their first attempt.
fn top_names(viewer: TestClient, season: Int) -> (Text, Text?) {
  top = copy viewer.send(Server.board.of_season(season)).rows[0]
  (top.name, top.attempts[0].weighing?.steward)
}

test "an open season shows a rename at once, and each closed one keeps its own" with scenarios {
  play_a_season(() => {
    (organizer, sam, ann) = (signed_in("admin"), steward("Sam"), entered("Ann"))
    weigh_in(sam, ann, [1_500])
    rename_to(ann, "Annie")
    rename_to(sam, "Samuel")
    expect top_names(ann, 1) == ("Annie", "Samuel")

    wait(241h)
    rename_to(ann, "Ann Lee")
    organizer.send(Server.seasons.open(closing_in(24h, "Autumn")))
    enter_latest(ann)
    weigh_in(sam, ann, [900])
    rename_to(sam, "Sammy")
    expect top_names(ann, 2) == ("Ann Lee", "Sammy")

    wait(24h)
    rename_to(ann, "A. Lee")
    expect top_names(ann, 1) == ("Annie", "Samuel")
    expect top_names(ann, 2) == ("Ann Lee", "Sammy")
    expect ann.send(Server.seasons.list()).flat_map(it => it.leaders) == ["Ann Lee", "Annie"]
    expect organizer.send(Server.people.list()).map(it => it.name)
      == ["Organizer", "Sammy", "A. Lee"]
  })
}

test "a rename at the moment of closing is too late" {
  closing = Moment.epoch() + 1h
  var db = State {}
  db.names.insert("ann", "Ann")
  db.seasons.insert(1, Season { name: "Summer", closes_at: closing })
  db.entries.insert((1, "ann"), Entry { at: Moment.epoch() })
  account.set_name(edit db, "ann", "Annie", closing - 1ms)
  account.set_name(edit db, "ann", "Ann Lee", closing)
  expect board.board_of(db, 1, closing).rows.map(row => row.name) == ["Annie"]
}
