// ants run RULE
import cli
import io
import system
import ./rule { Rule }
import ./walker { Walker }

// A field guide to grid ants.
type Command = | run(rule: Text, Run)  // follow one ant

Command is cli.Cli

data Run {
  steps: Size = 1_000_000,  // how far to follow it
}

Run is cli.Cli { steps as "-n --steps N" }

fn main() -> u8 {
  :run(text, options) = cli.read<Command>("ants") catch e { return cli.report(e) }
  rule = Rule.parse(text) catch problem {
    return io.report(2, "ants: {system.unquoted_line(problem.message)}")
  }

  var walker = Walker.new(rule, 1 << 30)
  walker.walk_to(options.steps) catch _ { return io.report(3, "ants: out of memory") }
  Console.print("rule      {rule.name()}")
  Console.print("steps     {walker.steps.with_commas()}")
  Console.print("ant       at ({walker.ant.at.x}, {walker.ant.at.y}), facing {walker.ant.heading}")
  Console.print("painted   {walker.grid.census().painted.with_noun("cell", "cells")}")
  0
}
