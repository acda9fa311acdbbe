import icons { Icon }
import ./board { Board }
import ./ending { Ending, PuzzleEnding }
import ./hand
import ./help { Help }
import ./keys
import ./marks
import ./navigation
import ./panel { Prompt, Story }
import ./puzzles { Goal, Puzzles }
import ./scoreboard { Scoreboard }
import ./session
import ./setup { Setup }
import ./sound
import ./sums { Sums }

// Nothing else saves anything, and the first two can't be called in a puzzle.
claim never uses Storage.set except [session.go_to, session.add_to_game, marks.award, sound.toggle]

// No view can change the position and leave a move half chosen.
claim never uses session.start_game except [navigation.start_game]
claim never uses session.undo except [navigation.undo]
claim never uses session.open_puzzle except [navigation.open_puzzle]
claim never uses session.leave_puzzle except [navigation.leave_puzzle, navigation.start_game]

type Overlay = setup | help | puzzles

view Page() {
  var overlay: Overlay? = none

  <main
    class="game light"
    on.pointerup={sound.wake()}
    on.keydown={
      sound.wake()
      keys.press(event)
    }
  >
    <Masthead on.open={@overlay = value}/>
    <div class="stage">
      <Scoreboard game={session.game} trial={session.shown_trial}/>
      <Board/>
    </div>
    <aside>
      if session.shown_trial is some(trial) {
        if session.is_over { <PuzzleEnding trial={trial}/> } else { <Prompt/> }
        <Goal puzzle={trial.puzzle}/>
      } else if session.game.winner() is some(winner) {
        <Ending winner={winner}/>
      } else {
        <Prompt/>
      }
      <Sums
        title={if hand.preview is none { "All the pulls, added up" } else { "If you do that" }}
        grips={hand.preview?.grips else session.playing?.grips else session.game.grips}
        crumb={session.game.crumb}
        ground={session.game.ground}
        layout={board.layout}
      />
      <Story/>
    </aside>
    if @overlay == Overlay.setup { <Setup on.close={@overlay = none}/> }
    if @overlay == Overlay.help { <Help on.close={@overlay = none}/> }
    if @overlay == Overlay.puzzles { <Puzzles on.close={@overlay = none}/> }
  </main>
}

view Masthead(on.open: Overlay) {
  live rival = session.contest.rival?.title else "a friend"

  <header>
    <h1>"The Enormous Crumb"</h1>
    <p class="matchup">
      "{session.meadow.title}, "
      if session.trial is some(trial) {
        "puzzle “{trial.puzzle.title}”"
      } else {
        "against {@rival}"
      }
    </p>
    <button aria-label="Sound" aria-pressed={sound.is_on} on.click={sound.toggle()}>
      <Icon name={if sound.is_on { icons.volume_2 } else { icons.volume_x }}/>
    </button>
    <button aria-label="How to play" on.click={on.open(:help)}>
      <Icon name={icons.book_open}/>
      <span class="wide-only">"How to play"</span>
    </button>
    <button aria-label="Puzzles" on.click={on.open(:puzzles)}>
      <Icon name={icons.puzzle}/>
      <span class="wide-only">"Puzzles"</span>
    </button>
    <button aria-label="New game" on.click={on.open(:setup)}>
      <Icon name={icons.plus}/>
      <span class="wide-only">"New game"</span>
    </button>
  </header>
}
