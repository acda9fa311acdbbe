import ./board { Board }
import ./hand
import ./panel { Prompt, Story }
import ./scoreboard { Scoreboard }
import ./session
import ./sums { Sums }

view Page() {
  <main class="game light">
    <header><h1>"The Enormous Crumb"</h1></header>
    <div class="stage">
      <Scoreboard game={session.game}/>
      <Board/>
    </div>
    <aside>
      <Prompt/>
      <Sums
        title={if hand.preview is none { "All the pulls, added up" } else { "If you do that" }}
        grips={hand.preview?.grips else session.playing?.grips else session.game.grips}
        crumb={session.game.crumb}
        layout={board.layout}
      />
      <Story/>
    </aside>
  </main>
}
