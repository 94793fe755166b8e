// Opens a season for a scene.
import server/scenarios { checkpoint }
import ../main { play }
import ../seasons { Details, SeasonName }
import ./accounts { signed_in }

pub fn closing_in(length: Duration, name: SeasonName = "Summer") -> Details {
  Details { name, closes_at: Moment.from_ms(checkpoint().at) + length }
}

// Runs a scene in which season 1, Summer, has just opened, and closes in ten days and an hour.
pub fn play_a_season(scene: fn()) {
  play(() => {
    signed_in("admin").send(Server.seasons.open(closing_in(241h)))
    scene()
  })
}
