// Every season, newest first.
import ../../src/seasons
import ./layout { Layout }

view SeasonsScreen() at "/" in Layout {
  live all_seasons = await Server.seasons.list()

  <h1>"Seasons"</h1>
  <ul class="list">
    for season in @all_seasons { <li>{season.details.name}</li> }
  </ul>
  <button on.click={Server.sign_out("/")}>"Sign out"</button>
}
