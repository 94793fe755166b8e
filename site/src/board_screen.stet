// A season's board. The first screen shows the newest season's.
import ../../share/phase { phase_of_board }
import ../../src/account { Me }
import ../../src/board { Board }
import ./headline { Headline }
import ./layout { Shell }
import ./news { News }
import ./own_season { OwnSeason }
import ./season_forms { OpenSeason }
import ./standings { Standings }
import ./tomato { Tomato }
import ./welcome { HowItWorks }

view ContestScreen() at "/" in Shell {
  live me = await Server.account.me()
  live latest = await Server.board.latest()

  if @latest is some(shown) {
    <BoardView board={shown} me={@me} key={shown.season}/>
  } else {
    <NoSeason may_open={@me.may_organize}/>
  }
}

view SeasonScreen(season: Int) at "/seasons/{season}" in Shell {
  live me = await Server.account.me()
  live shown = await Server.board.of_season(season)

  <BoardView board={@shown} me={@me}/>
}

view BoardView(board: Board, me: Me) {
  live phase = phase_of_board(board.minutes_left, board.is_provisional)

  <title>"{board.name} · Three Weighings"</title>
  <main class="flow">
    <Headline board={board} phase={@phase}/>
    <div class="panels">
      <OwnSeason board={board} phase={@phase} me={me}/>
      <div class="standings stack"><Standings board={board} phase={@phase} own_id={me.id}/></div>
      <aside class="stack"><News rows={board.rows}/></aside>
    </div>
    <section><h2>"How it works"</h2><HowItWorks/></section>
  </main>
}

view NoSeason(may_open: Bool) {
  <main class="flow">
    <div class="empty unopened">
      <Tomato ripeness={:green}/>
      <h1>"Still ripening"</h1>
      <p>"The contest starts when an organizer opens the first season."</p>
      if may_open { <OpenSeason/> }
    </div>
    <section><h2>"How it works"</h2><HowItWorks/></section>
  </main>
}
