// Brings vehicles in, queues them at the lights, and lets them through the box.

import random
import ./car { Car, Progress, speed_to_follow }
import ./compass { Street }
import ./layout { LaneId, Layout, Route, lane_slots, stop_line_setback }
import ./signal { Detected, Light, Signal, step_ms }
import ./vehicle { Vehicle }

// Vehicles appear this many meters short of the stop line, and vanish as far past the box. They
// don't fade in or out, so over a very quiet background that can be heard.
const road_length = 250.0

// The speed through a turn, in meters per second.
const left_turn_speed = 6.5
const right_turn_speed = 4.5

// How far back from the stop line a lane's detector reaches, in meters.
pub type DetectorLength = F64 where 1.0 <= it <= 200.0

pub type GapLength = F64 where 1.0 <= it <= 20.0

// How drivers turn.
pub data Drivers {
  // The gap that a typical driver needs in order to turn across or into traffic, in seconds. Each
  // driver's own is within a fifth of it. 4.5 is usual.
  gap_s: GapLength,
  // If they may, they stop first, and wait for a gap.
  may_turn_right_on_red: Bool,
}

// The order of both lists matters: in any one lane, a vehicle comes after those that are ahead of
// it.
pub type Traffic {
  pub readonly drivers: Drivers,
  rng: random.Rng,
  next_id: Int = 1,
  // For each lane, the drivers who have arrived but have no room on the road yet.
  backlog: [Int; lane_slots] = [0; lane_slots],
  // Those that haven't cleared the box, and those that have.
  pub readonly coming: List<Car> = [],
  pub readonly leaving: List<Car> = [],
}

// The last vehicle that has been moved in each lane, which the next one follows.
type Tails = [Car?; lane_slots]

// **Turns in the box.** No two vehicles whose routes conflict both have the way through it.
pub spec fn Traffic.takes_turns(self, layout: Layout) -> Bool {
  every a in @coming {
    every b in @coming { not would_meet(a, b, layout) }
  }
}

spec fn would_meet(a: Car, b: Car, layout: Layout) -> Bool {
  a.progress is :going
    and b.progress is :going
    and a.route < layout.routes.size
    and b.route < layout.routes.size
    and layout.routes[a.route].conflicts_with(layout.routes[b.route])
}

pub fn Traffic.new(drivers: Drivers, seed: Int) -> Traffic {
  claim result.coming.is_empty()

  Traffic { drivers, rng: random.new(seed) }
}

pub fn Traffic.cars(self) -> List<Car> { @coming + @leaving }

pub fn Traffic.detected(self, detector_m: DetectorLength) -> Detected {
  var detected = Detected {}
  for car in @coming {
    if car.position < -detector_m or car.rear() > 0.0 { continue }
    match car.vehicle.from.street() {
      :north_south if car.vehicle.turn is :left => detected.north_south_left = true
      :north_south => detected.north_south_others = true
      :east_west if car.vehicle.turn is :left => detected.east_west_left = true
      :east_west => detected.east_west_others = true
    }
  }

  detected
}

pub fn Traffic.step(edit self, layout: Layout, signal: Signal) {
  claim if (old self).takes_turns(layout) { @takes_turns(layout) }

  exit_tails = @move_leaving(layout, signal)
  entry_tails = @move_coming(layout, signal, exit_tails)
  @admit_arrivals(layout, entry_tails)

  for car in @coming {
    if is_past_box(car, layout) { @leaving.push(car) }
  }

  @coming.retain(car => not is_past_box(car, layout))
  @leaving.retain(car => car.position < layout.routes[car.route].box_end + road_length)
}

fn is_past_box(car: Car, layout: Layout) -> Bool { car.rear() > layout.routes[car.route].box_end }

fn Traffic.move_leaving(edit self, layout: Layout, signal: Signal) -> Tails {
  var tails: Tails = [none; lane_slots]
  for edit car in @leaving {
    car.drive(min(free_speed(car, layout), speed_behind_exit(car, layout, tails)))
    car.note_straggling(signal)
    tails[layout.routes[car.route].exit.slot()] = car
  }

  tails
}

fn Traffic.move_coming(edit self, layout: Layout, signal: Signal, exit_tails: Tails) -> Tails {
  claim if (old self).takes_turns(layout) { @takes_turns(layout) }

  var tails: Tails = [none; lane_slots]
  for index in 0..@coming.size {
    var car = @coming[index]
    slot = layout.routes[car.route].entry.slot()
    var allowed = min(free_speed(car, layout), speed_behind_exit(car, layout, exit_tails))
    var is_next = true
    if tails[slot] is some(ahead) {
      allowed = min(allowed, speed_to_follow(ahead.rear() - car.position, ahead.speed))
      is_next = ahead.progress is :going
    }

    (street, turn) = (car.vehicle.from.street(), car.vehicle.turn)
    if @has_lost_turn(car, signal.light_for(street, turn), is_next) { car.commit(:approaching) }
    if is_next {
      car.keep_waiting(signal.awaited_light(street, turn))
      car.commit(@decide(car, layout, signal))
    }

    match car.progress {
      :approaching => allowed = min(allowed, car.speed_to_stop_at(0.0))
      :waiting_to_turn => allowed = min(allowed, car.speed_to_stop_at(stop_line_setback))
      :going => {}
    }

    car.drive(allowed)
    car.note_straggling(signal)
    @coming[index] = car
    tails[slot] = car
  }

  tails
}

// Returns whether a driver who meant to go has to stay behind the stop line after all. Those behind
// them do too, or they'd hold the box with no way to reach it.
fn Traffic.has_lost_turn(self, car: Car, light: Light, is_next: Bool) -> Bool {
  is_standing_at_red = light is :red and car.speed == 0.0 and not @may_turn_on_red(car)
  car.position <= 0.0 and (is_standing_at_red or not is_next)
}

// Returns how far the first driver in a lane who isn't yet going may go now.
fn Traffic.decide(self, car: Car, layout: Layout, signal: Signal) -> Progress {
  // **Never for an oncoming left turner.** It takes somebody else to hold a driver at a green
  // arrow.
  claim every from: Street {
    is_at_arrow = layout.routes[car.route].turns_left_from(from)
      and signal.arrow(from) is :green
      and car.must_decide_about(if car.progress is :approaching { 0.0 } else { stop_line_setback })
    if is_at_arrow and layout.lets_left_turns_pass(from) and result is not :going {
      any other in @coming {
        is_in_way(other, car, layout) and not layout.routes[other.route].turns_left_from(from)
      }
    }
  }

  route = layout.routes[car.route]
  street = route.entry.leg.street()
  match car.progress {
    :approaching if car.must_decide_about(0.0) => {
      wanted: Progress = if needs_gap(route, signal) { :waiting_to_turn } else { :going }
      may_enter = match signal.light_for(street, route.turn) {
        :green => true
        :yellow => false
        :red => @may_turn_on_red(car) and @has_gap(car, layout, signal)
      }

      if may_enter and @is_box_free(route, wanted, layout) and not @must_give_way(car, layout) {
        return wanted
      }
    }

    // This driver is past the stop line, and so finishes the turn whatever the light has become.
    // Only oncoming traffic needs a gap, since the cross street is waiting for this driver. Once
    // the driver is overdue, oncoming traffic stops too, and then it would never leave one.
    :waiting_to_turn if car.must_decide_about(stop_line_setback) => {
      is_green = signal.light(street) is :green
      has_gap = not is_green or car.wait.is_overdue() or @has_gap(car, layout, signal)
      if has_gap and @is_box_free(route, :going, layout) { return :going }
    }
    else => {}
  }

  car.progress
}

// Whether the other would cross a left turner's path, and has been let in or has waited too long.
spec fn is_in_way(other: Car, turner: Car, layout: Layout) -> Bool {
  other.route < layout.routes.size
    and turner.route < layout.routes.size
    and layout.routes[turner.route].conflicts_with(layout.routes[other.route])
    and (other.progress is not :approaching or other.wait.goes_before(turner.wait, true))
}

fn needs_gap(route: Route, signal: Signal) -> Bool {
  route.turn is :left and signal.arrow(route.entry.leg.street()) is not :green
}

fn Traffic.may_turn_on_red(self, car: Car) -> Bool {
  @drivers.may_turn_right_on_red and car.vehicle.turn is :right and car.speed == 0.0
}

// This alone keeps vehicles apart in the box, whatever the lights show or a driver misjudges.
fn Traffic.is_box_free(self, route: Route, wanted: Progress, layout: Layout) -> Bool {
  @coming.all(other => {
    other_route = layout.routes[other.route]
    if other.progress is :approaching or not route.conflicts_with(other_route) { return true }

    // Oncoming traffic passes a driver who is waiting to turn.
    is_oncoming = route.entry.leg.street() == other_route.entry.leg.street()
    is_oncoming and (wanted is :waiting_to_turn or other.progress is :waiting_to_turn)
  })
}

// Returns whether the driver stays at the stop line for someone who has waited too long.
fn Traffic.must_give_way(self, car: Car, layout: Layout) -> Bool {
  route = layout.routes[car.route]
  @coming.any(other => {
    other.progress is not :going
      and other.wait.goes_before(car.wait, route.turn is :left)
      and route.conflicts_with(layout.routes[other.route])
  })
}

// Returns whether the driver has time to turn ahead of everyone who has a green light or arrow.
fn Traffic.has_gap(self, car: Car, layout: Layout, signal: Signal) -> Bool {
  // A driver who has yet to find a gap to turn left holds up those behind. If they counted, two who
  // faced each other would wait forever.
  var is_held_up = [false; lane_slots]

  for other in @coming {
    route = layout.routes[other.route]
    if needs_gap(route, signal) and other.progress is not :going {
      is_held_up[route.entry.slot()] = true
    }

    light = signal.light_for(route.entry.leg.street(), route.turn)
    if is_held_up[route.entry.slot()] or light is not :green { continue }

    if route.conflicts_with(layout.routes[car.route]) and other.is_due_within(car.gap_s) {
      return false
    }
  }

  true
}

// Returns how fast the driver would go with the road to themselves.
fn free_speed(car: Car, layout: Layout) -> F64 {
  route = layout.routes[car.route]
  exit_speed = layout.speed_limit(route.exit.leg) * car.haste
  if car.position >= route.box_end { return exit_speed }

  box_speed = match route.turn {
    :left => min(exit_speed, left_turn_speed)
    :through => exit_speed
    :right => min(exit_speed, right_turn_speed)
  }

  entry_speed = layout.speed_limit(route.entry.leg) * car.haste
  min(entry_speed, car.speed_to_slow_to(box_speed, stop_line_setback))
}

// Routes that share an exit lane differ in length, so this measures from where each leaves the box.
fn speed_behind_exit(car: Car, layout: Layout, tails: Tails) -> F64 {
  route = layout.routes[car.route]
  ahead = tails[route.exit.slot()] else return F64.infinity()
  distance = (ahead.rear() - layout.routes[ahead.route].box_end) - (car.position - route.box_end)
  speed_to_follow(distance, ahead.speed)
}

fn Traffic.admit_arrivals(edit self, layout: Layout, tails: Tails) {
  claim if (old self).takes_turns(layout) { @takes_turns(layout) }

  for route in layout.routes {
    chance = F64(route.per_hour * step_ms) / 3_600_000.0
    if @rng.chance(chance) { @backlog[route.entry.slot()] += 1 }
  }

  for lane in layout.entry_lanes {
    if @backlog[lane.slot()] == 0 { continue }

    var speed = layout.speed_limit(lane.leg)
    if tails[lane.slot()] is some(ahead) {
      safe = speed_to_follow(ahead.rear() + road_length, ahead.speed)
      if safe <= min(speed, ahead.speed) { continue }
      speed = min(speed, safe)
    }

    @backlog[lane.slot()] -= 1
    @admit(layout, lane, speed)
  }
}

fn Traffic.admit(edit self, layout: Layout, lane: LaneId, speed: F64) {
  flows = layout.routes.map(route => if route.entry == lane { F64(route.per_hour) } else { 0.0 })
  route = @rng.weighted(flows) else panic("a lane with arrivals has a route")
  mix = layout.road(lane.leg).mix
  chosen = @rng.weighted(mix.map(kind => F64(kind.share))) else panic("a leg with lanes has a mix")
  kind = mix[chosen]
  haste = @between(0.9, 1.1)
  gap_s = @between(0.8, 1.2) * @drivers.gap_s
  reaction_s = @between(0.6, 1.4)

  @add(Car {
    vehicle: Vehicle {
      id: @next_id,
      tag: kind.tag,
      from: lane.leg,
      turn: layout.routes[route].turn,
    },
    kind,
    route,
    position: -road_length,
    speed: speed * min(haste, 1.0),
    haste,
    gap_s,
    reaction_s,
  })

  @next_id += 1
}

// Puts a vehicle on the road. It has to be behind all the others in its lane.
pub fn Traffic.add(edit self, car: Car) { @coming.push(car) }

fn Traffic.between(edit self, low: F64, high: F64) -> F64 { low + (high - low) * @rng.float() }
