import ./samples { frames_of, vehicle, voice }

const car = vehicle(1)
const bus = vehicle(2)
const van = vehicle(3)

// The background's power is 100 in all of these.
fn hearing_among(power: Power, others: [Voice], ms: Int = 1000) -> Hearing {
  account_of(frames_of(ms, others + [voice(car, power)]), car).hearing
}

test "a vehicle has to be louder than the noise, and a tie isn't enough" {
  expect hearing_among(101, []) == :audible
  expect hearing_among(100, []) == :under_background
  expect hearing_among(601, [voice(bus, 500)]) == :audible
  expect hearing_among(600, [voice(bus, 500)]) == :masked_together
}

test "quieter vehicles can mask a louder one between them, and none of them is named" {
  expect hearing_among(600, [voice(van, 200), voice(bus, 400)]) == :masked_together
}

test "a masker is the loudest vehicle, if that's louder, and a tie isn't enough" {
  expect hearing_among(600, [voice(van, 601), voice(bus, 602)]) == :masked_by(bus)
  expect hearing_among(600, [voice(bus, 601)]) == :masked_by(bus)
  expect hearing_among(600, [voice(bus, 600)]) == :masked_together
}

test "a masker has to be louder at the step with the best margin, whatever it was at others" {
  by_bus = frames_of(500, [voice(car, 600), voice(bus, 700)])
  (others, hearing) = each<(Power, Hearing)>((300, :masked_together), (400, :masked_by(bus)))
  together = frames_of(500, [voice(car, 600), voice(bus, others), voice(van, others)])
  expect account_of(by_bus + together, car).hearing == hearing
}

test "a vehicle that's too quiet anyway isn't called masked" {
  expect hearing_among(50, [voice(bus, 9000)]) == :under_background
}

test "a vehicle has to be above the noise for half a second" {
  expect hearing_among(200, [], 450) == :too_brief
  expect hearing_among(200, [], 500) == :audible
}

test "a vehicle that was masked at its loudest can be heard at another time" {
  frames =
    frames_of(1000, [voice(car, 1000)]) + frames_of(1000, [voice(car, 5000), voice(bus, 90_000)])
  account = account_of(frames, car)
  expect account.hearing == :audible and account.margin_db == 10.0
  expect noticed_at(frames, car, :any_sound) == 450
}

test "an idling engine isn't a surge, and an absent vehicle has no margin" {
  frames = frames_of(1000, [voice(car, 1000)])
  expect account_of(frames, car, :surge(:north_south)).hearing == :not_yet
  expect account_of(frames, bus) == Account { vehicle: bus, hearing: :not_yet, margin_db: none }
}

type Small = Int where 1 <= it <= 400

fn noise_in(powers: [Small; 3]) -> Int { 100 + powers[1] + powers[2] }

fn louder_in(powers: [Small; 3]) -> Vehicle? {
  if max(powers[1], powers[2]) <= powers[0] * 2 { return none }
  if powers[1] >= powers[2] { bus } else { van }
}

test "hearing agrees with a count of the loud moments" (moments: List<[Small; 3]>) {
  var frames = List<Frame>()
  for powers in moments {
    frames += frames_of(250, [
      voice(bus, powers[1]),
      voice(car, powers[0] * 2),
      voice(van, powers[2]),
    ])
  }

  loud = moments.count(powers => powers[0] * 2 > noise_in(powers))
  covered = moments.filter(powers => powers[0] > 50)
  best = covered.filter(a => covered.all(b => a[0] * noise_in(b) >= b[0] * noise_in(a)))
  match account_of(frames, car).hearing {
    :audible => expect loud >= 2
    :too_brief => expect loud == 1
    :masked_by(other) => expect loud == 0 and best.any(powers => louder_in(powers) == other)
    :masked_together => expect loud == 0 and best.any(powers => louder_in(powers) is none)
    :under_background => expect moments.all(powers => powers[0] <= 50)
    :not_yet => expect moments.is_empty()
  }
}

// The car and the van are the surge, and each has the given power.
fn surge_among(power: Power, others: [Voice], ms: Int = 1000) -> Hearing? {
  frames = frames_of(ms, others + [voice(car, power, 10.0), voice(van, power, 5.0, :approaching)])
  whole_sound_of(frames, :north_south, :through, ms)?.hearing
}

test "a whole surge has to be louder than the noise for half a second, and a tie isn't enough" {
  expect surge_among(51, [], 500) == :audible
  expect surge_among(51, [], 450) == :too_brief
  expect surge_among(50, []) == :under_background
  expect surge_among(301, [voice(bus, 500)]) == :audible
  expect surge_among(300, [voice(bus, 500)]) == :masked_together
}

test "a surge is masked by a vehicle only if that's louder than the whole of it" {
  others = List.filled_by(6, index => voice(vehicle(10 + index), 100))
  expect surge_among(400, others + [voice(bus, each<Power>(101, 401, 800))]) == :masked_together
  expect surge_among(400, others + [voice(bus, 801)]) == :masked_by(bus)
}

test "a surge's half second needn't be unbroken, or come from the same vehicles" {
  frames = frames_of(250, [voice(car, 1000, 10.0)])
    + frames_of(1000, [voice(car, 1000)])
    + frames_of(250, [voice(van, 200, 40.0, has_queued: false)])
  whole = whole_sound_of(frames, :north_south, :through, 1500)
  expect whole?.hearing == :audible and whole?.margin_db == 10.0
}
