// The command line. Its comments are what --help prints.
import cli
import ./amounts { Memory, Period, Steps }
import ./budget
import ./family { Family }
import ./ranking
import ./rule

// A field guide to grid ants. A RULE is a string of turns, such as RL or LLRR, or a table such as
// '{{{1,8,1},{1,8,1}},{{1,2,1},{0,1,0}}}'.
pub type Command =
  | run(rule: Text, Run)  // follow one ant
  | survey(Survey)        // follow every ant of a family, listing mirror images once

pub Command is cli.Cli

pub data Run {
  steps: Steps = Steps { count: 10_000_000 },  // how far to follow it, such as 2e9
  max_period: Period = default_max_period,     // the longest period to look for
  keep_going: Bool,                            // take all the steps, even once its fate is proved
  width: Width = 78,                           // the most columns for the picture, or 0 for none
  png: cli.File?,                              // also save a larger picture here
  memory: Memory = default_memory,             // the memory limit
}

pub Run is cli.Cli {
  steps as "-n --steps N",
  max_period as "--max-period N",
  width as "-w --width N",
  memory as "-m --memory SIZE"
}

pub data Survey {
  colors: rule.Count,  // how many colors each rule has
  // go through the full tables with this many states, and not strings of turns
  states: rule.Count?,
  all_turns: Bool,  // include N (no turn) and U (U-turn), as well as R and L
  starts_with: Text?,  // follow only the strings that begin with these turns, such as RRL
  steps: Steps = Steps { count: 1_000_000 },  // how far to follow each ant
  max_period: Period = default_max_period,  // the longest period to look for
  pictures: Bool,  // print a small picture of each
  latest: ranking.Places?,  // list only the N highways and loops that began latest
  memory: Memory = default_memory,  // the memory limit for the whole survey
}

pub Survey is cli.Cli {
  colors as "-c --colors N",
  states as "-s --states N",
  starts_with as "--starts-with TURNS",
  steps as "-n --steps N",
  max_period as "--max-period N",
  latest as "--latest N",
  memory as "-m --memory SIZE"
}

// The widest picture, in color, has to fit in the memory that's set aside for pictures.
type Width = Int where 0 <= it <= 400

const default_max_period = Period { length: budget.default_max_period }
const default_memory = Memory { bytes: 1 << 30 }

pub fn Survey.family(self) -> Family {
  whole = Family { colors: @colors, states: @states, has_all_turns: @all_turns }
  if @starts_with is some(turns) { whole.starting_with(turns) } else { whole }
}
