// Names the parts of a four-way intersection, where traffic keeps to the right.

pub type Street = north_south | east_west

pub table Street.other(self) -> Street {
  :north_south => :east_west
  :east_west   => :north_south
}

// One of the four arms of the intersection. Traffic that comes in on the north leg is heading
// south.
pub type Leg = north | east | south | west

pub table Leg.street(self) -> Street {
  :north or :south => :north_south
  :east or :west   => :east_west
}

pub type Turn = left | through | right

// Returns the leg by which a vehicle leaves, if it comes in on this one.
pub fn Leg.after(self, turn: Turn) -> Leg { Leg.all[(Int(self) + Int(turn) + 1) % 4] }

expect Turn.all.map(turn => Leg.south.after(turn)) == [:west, :north, :east]

// A place or a direction, in meters east and north of the middle of the intersection.
pub data Point { x: F64, y: F64 }

pub fn Point.minus(self, other: Point) -> Point { Point { x: @x - other.x, y: @y - other.y } }
pub fn Point.dot(self, other: Point) -> F64 { @x * other.x + @y * other.y }
pub fn Point.length(self) -> F64 { @dot(self).sqrt() }
pub fn Point.distance_to(self, other: Point) -> F64 { @minus(other).length() }

pub fn Point.toward(self, other: Point, fraction: F64) -> Point {
  Point { x: @x + (other.x - @x) * fraction, y: @y + (other.y - @y) * fraction }
}

// Returns the place that's `out` meters along the leg, and `across` meters from its center line.
// The lanes that come in are on the positive side.
pub fn Leg.point(self, out: F64, across: F64) -> Point {
  match self {
    :north => Point { x: -across, y: out }
    :east => Point { x: out, y: across }
    :south => Point { x: across, y: -out }
    :west => Point { x: -out, y: -across }
  }
}
