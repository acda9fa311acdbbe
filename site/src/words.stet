// Sentences about the game. They're in the present tense, so they suit a preview as well as a log.
import ./picture/layout { Layout }
import ./rules/crew { Village }
import ./rules/grid { Direction }
import ./rules/heave { Outcome }
import ./rules/motion { Motion }
import ./rules/turn { Turn }

// People see a screen and not a compass, so directions are named as they're drawn.
pub fn way(direction: Direction, layout: Layout) -> Str {
  match layout.on_screen(direction) {
    :east => "right"
    :south => "down"
    :west => "left"
    :north => "up"
  }
}

pub fn heading(direction: Direction, layout: Layout) -> Text {
  match Village.all.first_where(village => village.home == direction) {
    some(village) => "toward {village.title}"
    none => way(direction, layout)
  }
}

pub fn describe_move(turn: Turn, layout: Layout) -> Text {
  name = turn.move.hauler.title
  pull = way(turn.grip.pull.facing(turn.before.crumb.pose.facing), layout)
  match turn.move.change {
    :aim(_) => "{name} pulls {pull}."
    :grab(_) => "{name} takes a new handhold and pulls {pull}."
  }
}

pub fn describe_outcome(turn: Turn, layout: Layout) -> Text {
  var text = what_happens(turn.outcome, layout)
  for hauler in turn.fallen() { text.add(" {hauler.title} loses hold.") }
  if turn.after.delivered_to() is some(village) {
    text.add(" It reaches {village.title}'s barnyard!")
  } else if turn.is_skid_cut_short() {
    text.add(" A stone leaves it no room to skid.")
  }

  text
}

fn what_happens(outcome: Outcome, layout: Layout) -> Text {
  match outcome {
    :still => "The crumb doesn't budge."
    :moved(:slide(direction)) => "The crumb slides {heading(direction, layout)}."
    :moved(:skid(direction)) => "The crumb skids two cells {heading(direction, layout)}."
    :moved(:turn(spin)) => "The crumb turns {spin.name}."
    :blocked(snag) => "{tries(snag.motion, layout)}, but it's jammed against a stone."
    :snagged(snag, shortfall) => {
      effort = if snag.motion is :turn(_) { "twist" } else { "pull" }
      "{tries(snag.motion, layout)}, but it snags. {shortfall} more {effort} would snap the corner off."
    }
    :broke(snag, pieces) => {
      "{tries(snag.motion, layout)}, and {pieces.sum(piece => piece.weight)} of its weight breaks off."
    }
  }
}

fn tries(motion: Motion, layout: Layout) -> Text {
  match motion {
    :slide(direction) | :skid(direction) => "The crumb tries to slide {heading(direction, layout)}"
    :turn(spin) => "The crumb tries to turn {spin.name}"
  }
}
