const square = Square { level: 0, parts: [2, 4, 6, 8], ant: Ant {} }

fn leaps_from(before: Square) -> Leaps {
  var leaps = Leaps.new()
  leaps.remember(Leap {
    before,
    after: before,
    steps: 1,
    swing: Swing.of([]),
    made: [],
    first_hop: 0,
    hop_count: 0,
  })

  leaps
}

test "a leap is found only for the very same square" {
  other = each(
    Square { ..square, level: 1 },
    Square { ..square, parts: [0, 4, 6, 8] },
    Square { ..square, parts: [2, 0, 6, 8] },
    Square { ..square, parts: [2, 4, 0, 8] },
    Square { ..square, parts: [2, 4, 6, 0] },
    Square { ..square, ant: Ant { at: Point { x: 1, y: 0 } } },
    Square { ..square, ant: Ant { at: Point { x: 0, y: 1 } } },
    Square { ..square, ant: Ant { heading: :east } },
    Square { ..square, ant: Ant { state: 1 } },
  )

  // With the leap in every slot, it's the comparison that has to tell squares apart.
  var leaps = leaps_from(square)
  leaps.slots.fill(1)
  expect leaps.find(square, 0) == 0
  expect leaps.find(other, 0) is none
}

test "a leap is known until its era ends" {
  var leaps = leaps_from(square)
  leaps.enter(Era {})
  expect leaps.find(square, 0) == 0
  leaps.enter(each(Era { sweeps: 1 }, Era { losses: 1 }))
  expect leaps.find(square, 0) is none
}
