// The move that a person is in the middle of choosing.
import ./picture/picture { Offer }
import ./picture/targets { Marker, Target, markers_of }
import ./rules/crew { Hauler }
import ./rules/game { Move }
import ./rules/grid { Direction }
import ./rules/turn { Turn }
import ./session

pub var chosen: Hauler? = none

// A move that's shown and waits to be confirmed. A finger can't hover, so it plans a move first.
pub var planned: Move? = none

// What the pointer is over, and what it was over when it was pressed.
pub var pointed: Target? = none
var pressed: Target? = none

// Whether a hint has found that the puzzle can't be solved from here.
pub var is_hopeless = false

pub live usable = Hauler.all.filter(hauler => session.is_waiting and session.game.can_use(hauler))
pub live markers = @chosen.map(hauler => markers_of(session.game, hauler)) else List<Marker>()

live considered: Move? = if @pointed is some(:move(move)) { move } else { @planned }
pub live preview = if @considered is some(move) { Turn.of(session.game, move) } else { none }
pub live offer = Offer { haulers: @usable, chosen: @chosen, markers: @markers, preview: @preview }

pub fn choose(hauler: Hauler) {
  if not @usable.has(hauler) { return }
  hint.stop()
  if @chosen == hauler { return }
  @chosen = hauler
  @planned = none
  if @pointed is some(:move(_)) { @pointed = none }
}

pub fn clear() {
  hint.stop()
  @chosen = none
  @planned = none
  @pointed = none
  @pressed = none
  @is_hopeless = false
}

fn play(move: Move) {
  clear()
  session.play(move)
}

fn plan(move: Move) {
  hint.stop()
  show(move)
}

// What's planned takes the place of whatever the pointer happens to be resting on.
fn show(move: Move) {
  @chosen = move.hauler
  @planned = move
  @pointed = none
}

pub fn aim(direction: Direction) {
  move = Move { hauler: @chosen else return, change: :aim(direction) }
  if @markers.any(marker => marker.move == move) { plan(move) }
}

// Steps through the chosen hauler's moves: first the aims, and then clockwise round the crumb.
pub fn browse(step: Int) {
  if @chosen is none { choose(@usable.first() else return) }
  if @markers.is_empty() { return }
  place = match @markers.find_where(marker => marker.move == @considered) {
    some(current) => current + step
    none => min(step, 0)
  }

  plan(@markers[place.floor_mod(@markers.size)].move)
}

pub fn confirm() {
  if @preview is some(turn) { play(turn.move) }
}

// Any choice that the person makes meanwhile stops this, so that it can't overrule them.
pub action hint() {
  skip if running

  if not session.is_waiting { return }
  match await session.find_hint() {
    some(move) => show(move)
    none => {
      @chosen = none
      @planned = none
      @pointed = none
      @is_hopeless = true
    }
  }
}

pub fn point_at(target: Target?) {
  @pointed = if target is some(:hauler(hauler)) and not @usable.has(hauler) { none } else { target }
}

pub fn press(target: Target?) {
  match target {
    some(:hauler(hauler)) => choose(hauler)
    some(:move(_)) => hint.stop()
    none => clear()
  }

  @pressed = target
  point_at(target)
}

// A move is made by clicking its marker, or by dragging its hauler there. Markers appear under
// the pointer when a hauler is pressed, so a press that has stayed put isn't a drag.
pub fn release(target: Target?, is_touch: Bool, has_travelled: Bool) {
  start = @pressed
  @pressed = none
  if is_touch { @pointed = none }
  some(:move(move)) = target else return
  is_drag = has_travelled and start == Target.hauler(move.hauler)
  if start != target and not is_drag { return }
  if is_touch and @planned != move { plan(move) } else { play(move) }
}

pub fn cancel_press() {
  @pressed = none
  @pointed = none
}
