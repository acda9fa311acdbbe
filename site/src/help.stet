// The rules, for the player.
import widgets/dialog
import widgets/shortcuts
import ./keys
import ./rules/game { rounds }

pub view Help(on.close) {
  <dialog.Dialog aria-label="How to play" class="help" on.close={on.close()}>
    <h2 tabindex="-1" autofocus>"How to play"</h2>
    <p>
      "A crumb the size of a barn has landed between two villages. The game ends when it touches "
      "the straw of a barnyard, or at sunset after {rounds} rounds. "
      <b>"Whoever has more weight on their side of the chalk line wins."</b>
      " Each chocolate chip weighs 1, and the raisin weighs 3."
    </p>
    <div class="topics">
      <Topic title="Change one thing">
        "Give one hauler a new way to pull, or a free handhold, from which they pull straight out. "
        "That hauler keeps pulling, but can't be picked on your next turn."
      </Topic>
      <Topic title="Then everyone heaves">
        "All six pulls are added up. If the total is a twelfth of the crumb's weight or more, it "
        "slides one cell the way that it's pulled hardest. A tie goes toward a barn."
      </Topic>
      <Topic title="Twist beats pull">
        "A hauler's twist is their strength times the cells by which their arrow's line misses the "
        "raisin. If the total is two fifths of the weight or more, the crumb makes a quarter turn instead."
      </Topic>
      <Topic title="Stones stop it">
        "If only corners hit, and the effort to spare matches their weight, they snap off. A piece "
        "counts for the side that it lies on, even under the crumb, where it shows as a dotted ring. "
        "The raisin and the squares beside it never break."
      </Topic>
    </div>
    <p class="trick">
      <b>"The trick: "</b>
      "when the crumb turns, every hauler and every pull turns with it. Turn it at the right "
      "moment, and your rivals will be hauling it to your barn. Try a gold move, and pale numbered "
      "arrows show where it would leave everyone."
    </p>
    <p>
      <b>"Puzzles"</b>
      " teach that trick. In each, you have one, two or three moves to bring the crumb to your "
      "barnyard. Poppy defends perfectly, but doesn't answer your last move. Solve one for a tick, "
      "or for a star if you use neither Hint nor Undo. Your game waits meanwhile."
    </p>
    <p>
      <b>"On Frozen Puddle,"</b>
      " a slide whose pull is a third of the crumb's weight or more skids two cells. Twist still "
      "beats pull. If a stone is in the way of the second cell, it slides just one, and nothing breaks."
    </p>
    <details>
      <summary>"Keys"</summary>
      <p>"A key shows a move, and Enter makes it."</p>
      <shortcuts.Sheet commands={keys.commands}/>
    </details>
    <footer><button class="primary" on.click={on.close()}>"Got it"</button></footer>
  </dialog.Dialog>
}

view Topic(title: Str, children: view()) {
  <div>
    <h3>{title}</h3>
    <p>children()</p>
  </div>
}
