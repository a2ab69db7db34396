// The memo has a balance, in steps' worth of time. It gains the steps that it recalls, and pays for
// each lookup. When it's overdrawn the ant takes a stroll, and then the memo gets another trial.
//
// These numbers never change the grid. But besides the speed, they affect the step at which a
// repeat is proved, and the guess at a shape.
import ./patch { Hop }

const hit_cost = 6
pub const miss_cost = 16
pub const trial = 1 << 12
pub const most = 1 << 18

pub inline fn after_recalling(balance: Int, hop: Hop) -> Int {
  min(balance + hop.steps - hit_cost, most)
}

// What recalling a run of hops does to a balance. One below `needed` would be overdrawn on the way.
pub type Swing { pub readonly needed: Int = 0, gain: Int = 0, ceiling: Int = most }

pub fn Swing.of(hops: [Hop]) -> Swing {
  var swing = Swing {}
  for hop in hops {
    swing.gain += Int(hop.steps) - hit_cost
    swing.needed = max(swing.needed, -swing.gain)
    swing.ceiling = after_recalling(swing.ceiling, hop)
  }

  swing
}

pub inline fn Swing.applied_to(self, balance: Int) -> Int { min(balance + @gain, @ceiling) }

test "a swing does what its hops do" (lengths: List<u8>, margin: u8, is_high: Bool) {
  hops = lengths.map(length => Hop { steps: 1 + length % 12, dx: 0, dy: 0 })
  start = if is_high { most - Int(margin % 16) } else { Int(margin % 16) }
  var balance = start, is_overdrawn = false
  for hop in hops {
    balance = after_recalling(balance, hop)
    if balance < 0 { is_overdrawn = true }
  }

  expect Swing.of(hops).applied_to(start) == balance
  expect (start < Swing.of(hops).needed) == is_overdrawn
}
