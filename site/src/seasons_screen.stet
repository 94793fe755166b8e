// Every season and its winner, newest first. Organizers open and edit seasons here.
import locale
import ../../share/contest { grams_text }
import ../../share/phase { phase_of }
import ../../src/seasons { ListedSeason }
import ./layout { Shell }
import ./season_forms { EditSeason, OpenSeason }
import ./tomato { Tomato }
import ../../src/account

view SeasonsScreen() at "/seasons" in Shell {
  live me = await Server.account.me()
  live all_seasons = await Server.seasons.list()

  <title>"Seasons"</title>
  <main class="flow">
    <header>
      <hgroup><h1>"Seasons"</h1><p>"Everyone starts each one with three attempts."</p></hgroup>
      if @me.may_organize and not @all_seasons.any(season => season.is_open) { <OpenSeason/> }
    </header>
    if @all_seasons.is_empty() { <p class="empty">"There hasn't been a season yet."</p> }
    <ul class="seasons">
      for season in @all_seasons {
        <SeasonCard season={season} may_organize={@me.may_organize}/>
      }
    </ul>
  </main>
}

view SeasonCard(season: ListedSeason, may_organize: Bool) {
  live phase = phase_of(season.is_open, season.is_provisional)
  var is_editing = false

  <li class="card stack">
    <hgroup>
      <h2><a href="/seasons/{season.number}">{season.details.name}</a></h2>
      <p>
        if @phase is :open { "Closes " } else { "Closed " }
        "{locale.moment_date(season.details.closes_at)} · "
        {season.grower_count.with_noun("grower", "growers")}
        if @phase is :provisional { " · "<span class="badge warning">"Provisional"</span> }
      </p>
    </hgroup>
    <div class="top">
      <Tomato ripeness={if @phase is :final { :ripe } else { :green }}/>
      if season.leaders.is_empty() {
        <p class="muted">
          if @phase is :final { "No winner" } else { "No leader yet" }
        </p>
      } else {
        <p>
          <strong>{grams_text(season.top_grams)}</strong>
          <span>
            if @phase is :final { "Won by " } else { "Led by " } {locale.list(season.leaders)}
          </span>
        </p>
      }
      if may_organize and @phase is :open {
        <button class="end" on.click={@is_editing = true}>"Edit"</button>
        if @is_editing {
          <EditSeason season={season} on.close={@is_editing = false}/>
        }
      }
    </div>
  </li>
}
