// A binary search that's quick when the answer is near where it starts.

// Returns the first index in `low..high` that has reached the goal, or `high` if none has. Once an
// index has reached it, every later one must have too.
pub fn first_reached<E>(low: Size, high: Size, has_reached: fn(Size) -> Bool fails E) -> Size {
  require low <= high

  var from = low, to = high, step = 1
  while from < to {
    probe = min(from + step - 1, from + (to - from) / 2)
    if has_reached(probe) {
      to = probe
    } else {
      from = probe + 1
      step *= 2
    }
  }

  from
}

test "it finds the goal wherever that is" {
  for high in 3..40 {
    for goal in 0..45 {
      expect first_reached(3, high, i => i >= goal) == goal.clamp(3, high)
    }
  }
}

test "a far goal takes few probes" {
  var probes = 0
  found = first_reached(0, 1 << 40, i => {
    probes += 1
    i >= 1 << 39
  })

  expect found == 1 << 39 and probes <= 80
}
