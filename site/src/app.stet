import icons { Icon }
import ./setup { Setup }
import ./board { Board }
import ./ending { Ending }
import ./hand
import ./panel { Prompt, Story }
import ./scoreboard { Scoreboard }
import ./session
import ./sums { Sums }

view Page() {
  var is_setting_up = false

  <main class="game light">
    <header>
      <h1>"The Enormous Crumb"</h1>
      <p class="matchup">
        "{session.contest.meadow.title}, against {session.contest.rival?.title else "a friend"}"
      </p>
      <button aria-label="New game" on.click={@is_setting_up = true}>
        <Icon name={icons.plus}/>
        <span class="wide-only">"New game"</span>
      </button>
    </header>
    <div class="stage">
      <Scoreboard game={session.game}/>
      <Board/>
    </div>
    <aside>
      if session.game.winner() is some(winner) { <Ending winner={winner}/> } else { <Prompt/> }
      <Sums
        title={if hand.preview is none { "All the pulls, added up" } else { "If you do that" }}
        grips={hand.preview?.grips else session.playing?.grips else session.game.grips}
        crumb={session.game.crumb}
        layout={board.layout}
      />
      <Story/>
    </aside>
    if @is_setting_up { <Setup on.close={@is_setting_up = false}/> }
  </main>
}
