// Describes the kinds of vehicle that the caller can put on the road.

import ./compass { Leg, Turn }

pub type Share = Int where 1 <= it <= 1_000_000
pub type VehicleLength = F64 where 1.0 <= it <= 25.0
pub type Acceleration = F64 where 0.3 <= it <= 6.0

// A sound level in decibels.
pub type Level = F64 where 0.0 <= it <= 120.0

// One kind of vehicle in a leg's mix.
pub data VehicleKind {
  // Any number of the caller's, such as which recording to play. It's handed back unchanged.
  tag: Int,
  // How common this kind is, relative to the others in the mix.
  share: Share,
  length_m: VehicleLength,
  // How briskly it pulls away, in meters per second per second.
  acceleration: Acceleration,
  // Its levels from 7.5 meters away: the engine idling, the engine pulling away, and the tires at
  // 50 km/h.
  idle_db: Level,
  pulling_db: Level,
  rolling_db: Level,
}

// One vehicle on the road. No two have the same id.
pub data Vehicle { id: Int, tag: Int, from: Leg, turn: Turn }

export fn gasoline_car(tag: Int, share: Share) -> VehicleKind {
  VehicleKind {
    tag,
    share,
    length_m: 4.6,
    acceleration: 2.2,
    idle_db: 50.0,
    pulling_db: 68.0,
    rolling_db: 67.0,
  }
}

export fn electric_car(tag: Int, share: Share) -> VehicleKind {
  VehicleKind {
    tag,
    share,
    length_m: 4.6,
    acceleration: 2.5,
    idle_db: 25.0,
    pulling_db: 45.0,
    rolling_db: 66.0,
  }
}

export fn diesel_bus(tag: Int, share: Share) -> VehicleKind {
  VehicleKind {
    tag,
    share,
    length_m: 12.0,
    acceleration: 1.1,
    idle_db: 66.0,
    pulling_db: 80.0,
    rolling_db: 75.0,
  }
}
