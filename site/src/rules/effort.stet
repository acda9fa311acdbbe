// Adding up the pulls, and deciding what they're enough for.
import ./crew { Grip }
import ./grid { Direction, Vector }
import ./motion { Motion, Pose }

// `twist` is the turning force round the raisin, and is positive when it's clockwise.
pub data Effort { pull: Vector = Vector {}, twist: Int = 0 }

// A motion that the haulers are strong enough for, and how much effort they have left over.
pub data Attempt { motion: Motion, spare: Int }

// One hauler's share. Their twist is their strength times the number of cells by which their line
// of pull misses the raisin.
pub fn effort_of(grip: Grip, pose: Pose) -> Effort {
  spec way = grip.pull.facing(pose.facing).step
  spec strength = grip.hauler.strength
  claim result.pull.x == way.x * strength and result.pull.y == way.y * strength

  // The same holds for someone who looks down on the meadow, however the crumb has turned.
  spec spot = pose.cell_of(grip.handhold.spot())
  claim result.twist
    == (spot.x - pose.raisin.x) * result.pull.y - (spot.y - pose.raisin.y) * result.pull.x

  force = grip.pull.step.times(grip.hauler.strength)
  Effort { pull: force.facing(pose.facing), twist: grip.handhold.spot().cross(force) }
}

pub fn total_effort(grips: [Grip], pose: Pose) -> Effort {
  claim result.pull.x == grips.sum(grip => effort_of(grip, pose).pull.x)
  claim result.pull.y == grips.sum(grip => effort_of(grip, pose).pull.y)
  claim result.twist == grips.sum(grip => effort_of(grip, pose).twist)
  claim result.pull.x.abs() <= 5 * grips.size

  var total = Effort {}
  for grip in grips {
    share = effort_of(grip, pose)
    total = Effort { pull: total.pull.plus(share.pull), twist: total.twist + share.twist }
  }

  total
}

// Each need is rounded up. Even a crumb with no weight would need some effort.
pub fn pull_to_slide(weight: Int) -> Int {
  claim if weight > 0 { 12 * (result - 1) < weight <= 12 * result }

  max(1, weight.ceil_div(12))
}

pub fn pull_to_skid(weight: Int) -> Int {
  claim if weight > 0 { 3 * (result - 1) < weight <= 3 * result }

  max(1, weight.ceil_div(3))
}

pub fn twist_to_turn(weight: Int) -> Int {
  claim if weight > 0 { 5 * (result - 1) < 2 * weight <= 5 * result }

  max(1, (2 * weight).ceil_div(5))
}

// A turn goes before a slide.
pub fn Effort.attempt(self, weight: Int) -> Attempt? {
  spec can_turn = @twist != 0 and @twist.abs() * 5 >= weight * 2
  spec strongest = max(@pull.x.abs(), @pull.y.abs())
  spec can_slide = strongest != 0 and strongest * 12 >= weight
  claim match result?.motion {
    none => not can_turn and not can_slide
    some(:turn(spin)) => can_turn and (spin == :clockwise) == (@twist > 0)
    some(:slide(way)) => can_slide and not can_turn and @pull_toward(way) == strongest
    some(:skid(_)) => false
  }

  // A tie goes toward a barn.
  claim if result?.motion is some(:slide(:north | :south)) { @pull.y.abs() > @pull.x.abs() }
  claim if result is some(attempt) {
    attempt.spare
      == if can_turn {
        @twist.abs() - twist_to_turn(weight)
      } else {
        strongest - pull_to_slide(weight)
      }
  }

  spare_twist = @twist.abs() - twist_to_turn(weight)
  if spare_twist >= 0 {
    motion = Motion.turn(if @twist > 0 { :clockwise } else { :counterclockwise })
    return Attempt { motion, spare: spare_twist }
  }

  direction = @strongest_direction()
  spare_pull = @pull_toward(direction) - pull_to_slide(weight)
  if spare_pull >= 0 { Attempt { motion: :slide(direction), spare: spare_pull } } else { none }
}

pub fn Effort.is_enough_to_skid(self, direction: Direction, weight: Int) -> Bool {
  @pull_toward(direction) >= pull_to_skid(weight)
}

pub fn Effort.pull_toward(self, direction: Direction) -> Int {
  claim result == match direction {
    :east => @pull.x
    :south => @pull.y
    :west => -@pull.x
    :north => -@pull.y
  }

  @pull.x * direction.step.x + @pull.y * direction.step.y
}

// A tie goes along the meadow, toward one of the barns.
pub fn Effort.strongest_direction(self) -> Direction {
  if @pull.x.abs() >= @pull.y.abs() {
    if @pull.x > 0 { :east } else { :west }
  } else {
    if @pull.y > 0 { :south } else { :north }
  }
}
