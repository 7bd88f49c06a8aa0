// Names the parts of a four-way intersection, where traffic keeps to the right.

pub type Street = north_south | east_west

pub table Street.other(self) -> Street {
  :north_south => :east_west
  :east_west   => :north_south
}
