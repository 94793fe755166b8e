// Every season, newest first.
import ../../src/seasons
import ./layout { Shell }

view SeasonsScreen() at "/seasons" in Shell {
  live all_seasons = await Server.seasons.list()

  <h1>"Seasons"</h1>
  <ul class="list">
    for season in @all_seasons { <li>{season.details.name}</li> }
  </ul>
}
