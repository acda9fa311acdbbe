import ./board { Board }
import ./panel { Prompt, Story }
import ./scoreboard { Scoreboard }
import ./session

view Page() {
  <main class="game light">
    <header><h1>"The Enormous Crumb"</h1></header>
    <div class="stage">
      <Scoreboard game={session.game}/>
      <Board/>
    </div>
    <aside>
      <Prompt/>
      <Story/>
    </aside>
  </main>
}
