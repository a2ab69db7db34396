import ./rule { Rule }
import ./setup { plenty, walked }

test "two laps are enough to find a highway" {
  var walker = walked(Rule.parse("RL"), 9977), track = Track.new()
  expect scout(edit walker, edit track, 208, plenty)?.period == 104
  expect walker.steps == 9977 + 208

  walker = walked(Rule.parse("RL"), 9977)
  expect scout(edit walker, edit track, 207, plenty) is none
  expect walker.steps <= 9977 + 207
}

test "a multiple of the period is cut down to the period" {
  expect shortest_repeat(walked(Rule.parse("RL"), 9977), 6 * 104, plenty)?.period == 104
}
