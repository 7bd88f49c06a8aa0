import ./samples { hear }

fn span(frames: [Frame]) -> (Int, Int) { (frames[0].time_ms, frames[frames.size - 1].time_ms) }

test "the last five seconds are kept, and the first ten of the parallel green" {
  var memory = Memory.new(Frame.new(0, 1, []), Lights {})
  hear(edit memory, 2_000, [], Lights {})
  hear(edit memory, 60_000, [], Lights { parallel: :green })
  expect span(memory.recent) == (57_050, 62_000)
  expect span(memory.surge_onset) == (2_050, 12_000)

  hear(edit memory, 4_000, [], Lights { parallel: :yellow })
  expect span(memory.surge_onset) == (2_050, 12_000)

  hear(edit memory, step_ms, [], each(Lights { crossed: :green }, Lights { crossed_arrow: :green }))
  expect memory.surge_onset.is_empty()
}

test "a green that began before the lesson has no onset" {
  var memory = Memory.new(Frame.new(0, 1, []), Lights { parallel: :green })
  hear(edit memory, 3_000, [], Lights { parallel: :green })
  expect memory.surge_onset.is_empty()
}

test "an arrow's first ten seconds are kept, or until the green, and forgotten with the surge" {
  (arrow_ms, last_ms) = each((4_000, 10_000), (12_000, 12_000))
  var memory = Memory.new(Frame.new(0, 1, []), Lights {})
  hear(edit memory, 2_000, [], Lights {})
  hear(edit memory, arrow_ms, [], Lights { parallel_arrow: :green })
  hear(edit memory, 3_000, [], Lights { parallel_arrow: :yellow })
  hear(edit memory, 1_000, [], Lights {})
  expect memory.surge_onset.is_empty()

  hear(edit memory, 60_000, [], Lights { parallel: :green })
  expect span(memory.false_surge_onset) == (2_050, last_ms)
  expect span(memory.surge_onset) == (arrow_ms + 6_050, arrow_ms + 16_000)

  hear(edit memory, step_ms, [], each(Lights { crossed: :green }, Lights { crossed_arrow: :green }))
  expect memory.false_surge_onset.is_empty() and memory.surge_onset.is_empty()
}

test "an arrow that began before the lesson has no onset, though its green does" {
  var memory = Memory.new(Frame.new(0, 1, []), Lights { parallel_arrow: :green })
  hear(edit memory, 3_000, [], Lights { parallel_arrow: :green })
  hear(edit memory, 3_000, [], Lights { parallel: :green })
  expect memory.false_surge_onset.is_empty() and span(memory.surge_onset) == (3_050, 6_000)
}
