// ants run RULE
import cli
import io
import system
import ./rule { Rule }

// A field guide to grid ants.
type Command = | run(rule: Text)  // follow one ant

Command is cli.Cli

fn main() -> u8 {
  :run(text) = cli.read<Command>("ants") catch e { return cli.report(e) }
  rule = Rule.parse(text) catch problem {
    return io.report(2, "ants: {system.unquoted_line(problem.message)}")
  }

  Console.print("rule      {rule.name()}")
  0
}
