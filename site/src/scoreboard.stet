// The weight on each side of the line, and how much daylight is left.
import icons { Icon }
import ./rules/crew { Village }
import ./rules/game { Game, rounds }

pub view Scoreboard(game: Game) {
  live round = game.round()

  <section class="scoreboard" aria-label="Weight on each side">
    for village in Village.all {
      <p class="share {village.name}">"{village.title} " <b>"{game.share_of(village)}"</b></p>
    }
    <p class="round" class.late={@round > rounds - 3}>
      <Icon name={if @round > rounds - 3 { icons.sunset } else { icons.sun }}/>
      "Round {@round} of {rounds}"
    </p>
    <div class="balance">
      <div style.width="{game.share_of(:bluebell) * 100 / game.full_weight}%"></div>
    </div>
  </section>
}
