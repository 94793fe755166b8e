import test_tabs { css }
import server/scenarios { TestClient, checkpoint, wait }
import ./account { joined, signed_in }
import ./main { play }

pub fn closing_in(length: Duration, name: SeasonName = "Summer") -> Details {
  Details { name, closes_at: Moment.from_ms(checkpoint().at) + length }
}

// Runs a scene in which season 1, Summer, has just opened, and closes in ten days and an hour.
pub fn play_a_season(scene: fn()) {
  play(() => {
    signed_in("admin").send(Server.seasons.open(closing_in(241h)))
    scene()
  })
}

test "the next season can open only once the last has closed" with scenarios {
  play(() => {
    organizer = signed_in("admin")
    organizer.send(Server.seasons.open(closing_in(1h)))
    expect organizer.send(Server.seasons.open(closing_in(9h, "Autumn"))) fails e
      and e.message == "Summer is still open. The next season can start once it closes."
    wait(1h)
    organizer.send(Server.seasons.open(closing_in(9h, "Autumn")))
    listed = organizer.send(Server.seasons.list())
    expect listed.map(season => (season.number, season.is_open)) == [(2, true), (1, false)]
  })
}

test "a season can't close in the past, or over a year from now" with scenarios {
  play(() => {
    organizer = signed_in("admin")
    for length in [-1h, 0s, 367 * 24h] {
      expect organizer.send(Server.seasons.open(closing_in(length))) fails e
        and e.field == "closes_at"
    }

    organizer.send(Server.seasons.open(closing_in(366 * 24h)))
  })
}

test "a grower sees the seasons, but can't open one" with scenarios, test_tabs {
  play(() => {
    ann = joined("ann")
    expect ann.send(Server.seasons.open(closing_in(1h))) fails e and e.kind is :forbidden
    signed_in("admin").send(Server.seasons.open(closing_in(1h)))
    expect ann.open_tab("/seasons").texts(css("li")) == ["Summer"]
  })
}
