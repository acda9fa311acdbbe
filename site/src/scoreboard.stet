// The weight on each side of the line, and how much daylight is left, or how many of a puzzle's
// moves.
import icons { Icon }
import ./rules/crew { Village }
import ./rules/game { Game, rounds }
import ./rules/trial { Trial }

pub view Scoreboard(game: Game, trial: Trial?) {
  live round = game.round()

  <section class="scoreboard" aria-label="Weight on each side">
    for village in Village.all {
      <p class="share {village.name}">"{village.title} " <b>"{game.share_of(village)}"</b></p>
    }
    if trial is some(current) {
      <p class="round">
        <Icon name={icons.puzzle}/>"Move {current.move_number()} of {current.puzzle.length}"
      </p>
    } else {
      <p class="round" class.late={@round > rounds - 3}>
        <Icon name={if @round > rounds - 3 { icons.sunset } else { icons.sun }}/>
        "Round {@round} of {rounds}"
      </p>
    }
    <div class="balance">
      <div style.width="{game.share_of(:bluebell) * 100 / game.full_weight}%"></div>
    </div>
  </section>
}
