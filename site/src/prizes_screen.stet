// A season's prize cards, to print for the prize-giving.
import icons { Icon }
import ./layout { Shell }
import ./prize_card { PrizeCard }
import ../../src/prizes

view PrizesScreen(season: Int) at "/seasons/{season}/prizes" in Shell {
  live giving = await Server.prizes.of_season(season)

  <title>"Prize cards · {@giving.season_name} · Three Weighings"</title>
  <main class="flow">
    <header>
      <hgroup>
        <h1>"Prize cards"</h1>
        <p><a href="/seasons/{season}">{@giving.season_name}</a></p>
      </hgroup>
      if @giving.results is :final([_, ..]) {
        <button class="primary" on.click={Window.print()}>
          <Icon name={icons.printer}/>"Print"
        </button>
      }
    </header>
    match @giving.results {
      :open => <p class="empty">"This season hasn't closed, so it has no prize cards yet."</p>
      :provisional => <p class="empty">
        "The results are provisional, since a protest could still change a weight. The cards will be here once the results are final."
      </p>
      :final([]) => <p class="empty">"There are no prizes, since nobody finished with a weight."</p>
      :final(cards) => <div class="sheets">
        for card in cards {
          <PrizeCard card={card} season_name={@giving.season_name} closes_at={@giving.closes_at}/>
        }
      </div>
    }
  </main>
}
