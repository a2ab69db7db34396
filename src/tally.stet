// What's said of a survey as a whole, once its rows have been printed.
import ./report
import ./sighting { Sighting }

pub type Tally {
  // How many tables have each label.
  pub readonly counts: Map<Text, Int> = Map(),
  // The longest period that was looked for, if any fate is a guess.
  pub readonly guesses_up_to: Int? = none,
  pub readonly has_too_big: Bool = false,
  pub readonly lacks_beginning: Bool = false,
}

pub fn Tally.new() -> Tally { Tally {} }

pub fn Tally.add(edit self, sighting: Sighting) {
  @counts.increment(report.label(sighting.fate))
  match sighting.fate {
    :repeats(_) => if sighting.lacks_beginning() { @lacks_beginning = true }
    :open(_) => @guesses_up_to = sighting.longest_period
    :out_of_memory => @has_too_big = true
  }
}
