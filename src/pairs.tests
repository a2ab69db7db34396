import ./rule { Rule }
import ./setup { roomy_budget }

// Returns the numbers of the rules, in the order that their studies end.
fn closing_order(names: [Str], seats: Int, stops_after: Int = Int.max_value()) -> List<Int> {
  var begun = 0, closed = List<Int>()
  var core = Core.new(seats, 1_000_000, roomy_budget)
  loop {
    ended = core.next_study(() => {
      if closed.size >= stops_after { return none }
      name = try names.get(begun)
      begun += 1
      Task { number: begun - 1, rule: Rule.parse(name) catch _ { panic("these are all rules") } }
    }) else return closed

    closed.push(ended.number)
  }
}

test "an ant waits for company while quick ones go by" {
  expect closing_order(["RLR", "RR", "N", "RLL"], 2)[..2] == [1, 2]
  expect closing_order(["RLR", "RR", "N", "RLL"], 1) == [0, 1, 2, 3]
}

// These others are disorder too, but can't walk in pairs.
test "but not for more than a run's worth of slow ones" {
  expect closing_order(["RLR", "RLLRN", "RLLRU", "RLLLN", "RLLLU"], 2) == [1, 0, 2, 3, 4]
}

test "a core that gets no more tasks still finishes the ant that it has begun" {
  expect closing_order(["RLR", "RR", "N", "RLL"], 2, stops_after: 1) == [1, 0]
}
