// Returns the wait of a driver who has seen each of these lights for ten seconds.
fn through(lights: [Light]) -> Wait {
  var wait = Wait.new()
  for light in lights {
    for _ in 0..10_000 by step_ms { wait.add_step(light) }
  }

  wait
}

const newcomer = through([:green])

test "nobody gives way to a driver who has had only red, or the end of a green" {
  expect not through([:red; 100]).goes_before(newcomer, true)
  expect not through([:green, :yellow, :red]).goes_before(newcomer, true)
}

test "left turns give way after one whole green, and everyone does after two" {
  once = through([:red, :green, :yellow, :red])
  expect once.goes_before(newcomer, true) and not once.goes_before(newcomer, false)
  expect through([:red, :green, :yellow, :red, :green, :yellow]).goes_before(newcomer, false)
}

test "two minutes of green make a driver overdue" {
  expect not through([:green; 11]).is_overdue() and through([:green; 12]).is_overdue()
}

test "of two overdue drivers, the one who has waited longer goes first" {
  (longer, shorter) = (through([:green; 14]), through([:green; 13]))
  expect longer.goes_before(shorter, false) and not shorter.goes_before(longer, true)
  expect not longer.goes_before(longer, true)
}
