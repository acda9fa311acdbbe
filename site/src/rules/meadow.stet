// The meadows that a game can be played on.
import json { Json }
import ./crew { Village }
import ./crumb { Crumb, Morsel }
import ./grid { Vector }
import ./motion { Pose }

pub const width = 12
pub const height = 9

const raisin_weight = 3

pub type Ground = grass | ice

pub table Meadow | title: Str      | ground: Ground | blurb: Str {
  picnic         | "Picnic Lawn"   | :grass         | "A plump bit of scone, and plenty of room."
  path           | "Garden Path"   | :grass         | "A long crust that sweeps wide when it turns."
  gate           | "Narrow Gate"   | :grass         | "This shard won't fit between the gateposts as it lies."
  rockery        | "The Rockery"   | :grass         | "A brittle flake, with pebbles all round."
  puddle         | "Frozen Puddle" | :ice           | "Pull hard together, and it skids two cells."
}

pub Meadow is Json

// An o is a pebble, @ is the raisin, and a digit is a square of the crumb and its weight. Each
// crumb's weight is odd, so that there are no draws.
fn Meadow.map(self) -> Str {
  match self {
    :picnic | :puddle => """
      ............
      ............
      ..o...2.....
      ....232.....
      ....2@22....
      .....221....
      .........o..
      ............
      ............
      """
    :path => """
      ............
      .........o..
      ....1.......
      ....22......
      ....3@23....
      .....233....
      .......1....
      ..o.........
      ............
      """
    :gate => """
      ............
      ..o.........
      ....12...o..
      .....222....
      ....2@2.....
      .....222....
      ..o...1.....
      .........o..
      ............
      """
    :rockery => """
      ...o...o....
      ..........o.
      .o...11.....
      ....12.1.o..
      ....2@22....
      ..o.2.21....
      ......1...o.
      .o..........
      ....o...o...
      """
  }
}

fn Meadow.cells_marked(self, is_wanted: fn(u8) -> Bool) -> List<(Vector, u8)> {
  var found = List<(Vector, u8)>()
  for y, row in @map().lines() {
    for x, mark in row.bytes {
      if is_wanted(mark) { found.push((Vector { x, y }, mark)) }
    }
  }

  found
}

pub fn Meadow.pebbles(self) -> List<Vector> {
  @cells_marked(mark => mark == 'o').map(((cell, _)) => cell)
}

pub fn is_inside(cell: Vector) -> Bool { 0 <= cell.x < width and 0 <= cell.y < height }

// Each cell that's one step off the edge of the meadow has a stone in it.
pub spec fn is_walled(stones: [Vector]) -> Bool {
  (every x in 0..width {
    stones.has(Vector { x, y: -1 }) and stones.has(Vector { x, y: height })
  })
    and every y in 0..height {
      stones.has(Vector { x: -1, y }) and stones.has(Vector { x: width, y })
    }
}

// The ring of stones just outside every meadow.
pub fn wall() -> List<Vector> {
  claim is_walled(result)

  var stones = List<Vector>()
  for x in -1..=width {
    stones.extend([Vector { x, y: -1 }, Vector { x, y: height }])
  }

  for y in 0..height { stones.extend([Vector { x: -1, y }, Vector { x: width, y }]) }
  stones
}

pub fn Meadow.obstacles(self) -> List<Vector> {
  claim is_walled(result)

  @pebbles() + wall()
}

// The crumb as it has just landed.
pub fn Meadow.crumb(self) -> Crumb {
  (raisin, _) = @cells_marked(mark => mark == '@').first() else panic("the map has no raisin")
  var morsels: List<Morsel> = [Morsel { offset: Vector {}, weight: raisin_weight }]
  for (cell, digit) in @cells_marked(mark => mark.is_digit()) {
    morsels.push(Morsel { offset: cell.minus(raisin), weight: Int(digit - '0') })
  }

  Crumb { pose: Pose { raisin }, morsels }
}

// A chalk line runs between the two middle columns, so every cell is on one village's side.
pub fn owner_of(cell: Vector) -> Village {
  if cell.x < width / 2 { :bluebell } else { :poppy }
}

// The column at each end is a barnyard.
pub fn is_barnyard(cell: Vector) -> Bool { cell.x == 0 or cell.x == width - 1 }
