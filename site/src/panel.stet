// The panel beside the meadow, which says what's happening and has the controls for a move.
import icons { Icon }
import ./board
import ./hand
import ./navigation
import ./rules/crew { Hauler }
import ./rules/turn { Turn }
import ./session
import ./words { describe_move, describe_outcome }

pub view Prompt() {
  live village = session.game.to_move()
  live is_yours = session.has_rival and @village == :bluebell
  live heading = if @is_yours { "Your turn, Bluebell" } else { "{@village.title}'s turn" }

  <section class="prompt {@village.name}">
    <div role="status">
      <h2>
        {@heading}
        if hand.planned is not none { <small>"Heave to confirm"</small> }
      </h2>
      <p><Advice/></p>
    </div>
    <div class="crew">
      for hauler in @village.haulers() { <HaulerButton hauler={hauler}/> }
    </div>
    <div class="controls">
      <button disabled={not session.can_undo} on.click={navigation.undo()}>"Undo"</button>
      <button
        disabled={not session.is_waiting}
        aria-busy={hand.hint.running}
        on.click={hand.hint()}
      >
        "Hint"
      </button>
      <button
        aria-label="Previous move"
        disabled={not session.is_waiting}
        on.click={hand.browse(-1)}
      >
        <Icon name={icons.chevron_left}/>
      </button>
      <button aria-label="Next move" disabled={not session.is_waiting} on.click={hand.browse(1)}>
        <Icon name={icons.chevron_right}/>
      </button>
      <button
        id="heave"
        class="primary"
        aria-disabled={hand.preview is none}
        on.click={hand.confirm()}
      >
        "Heave!"
      </button>
    </div>
  </section>
}

view Advice() {
  if session.playing is some(turn) {
    {describe_move(turn, board.layout)} " Heave!"
  } else if session.is_thinking {
    "Poppy's haulers are putting their heads together…"
  } else if hand.preview is some(turn) {
    <Telling turn={turn}/>
    " The score would be "
    <b class="score bluebell">"{turn.after.share_of(:bluebell)}"</b>
    " to "
    <b class="score poppy">"{turn.after.share_of(:poppy)}"</b>
    "."
  } else if hand.chosen is some(hauler) {
    if session.game.grip_of(hauler) is none {
      "Pick a handhold for {hauler.title}."
    } else {
      "Pick a new way for {hauler.title} to pull, or a new handhold."
    }
    if hand.markers.any(marker => marker.turns_crumb) { " The gold ones turn the crumb." }
  } else if hand.is_hopeless {
    "It can't be solved from here in the moves that are left. Try Undo."
  } else if session.trial?.puzzle is some(puzzle) {
    <strong class="puzzle-name">{puzzle.title}</strong> " {puzzle.clue}"
  } else {
    "Pick a hauler. Get the crumb to your barn, or have more of it on your side at sunset."
  }
}

view HaulerButton(hauler: Hauler) {
  <button
    aria-label={hauler.title}
    aria-pressed={hand.chosen == hauler}
    disabled={not hand.usable.has(hauler)}
    on.click={hand.choose(hauler)}
  >
    <b>"{hauler.strength}"</b>
    <span>
      {hauler.title}
      if session.game.is_resting(hauler) { <small>"resting"</small> }
    </span>
  </button>
}

view Telling(turn: Turn) {
  "{describe_move(turn, board.layout)} " <strong>{describe_outcome(turn, board.layout)}</strong>
}

// The latest turn of each village, with the newest first.
pub view Story() {
  live latest = session.turns[max(0, session.turns.size - 2)..].reversed()

  <ol class="story" aria-label="The last two turns" aria-live="polite">
    for turn in @latest key turn.after.turns_taken {
      <li class={turn.move.hauler.village.name}><Telling turn={turn}/></li>
    }
  </ol>
}
