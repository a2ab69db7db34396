// Carries out a command. This is the only module that prints, or touches a file.
import cli
import cores
import io
import system { FsError }
import ./amounts { Memory, Period }
import ./budget { Budget }
import ./census { Census }
import ./command { Command, Run, Survey }
import ./grid { OutOfMemory }
import ./picture { Picture }
import ./png
import ./ranking { Ranking }
import ./report
import ./rule { Rule }
import ./sighting { Sighting }
import ./study { Study, study }
import ./survey { Plan }
import ./tally { Tally }

const not_saved: u8 = 1
const bad_usage: u8 = 2
const out_of_memory: u8 = 3

fn main() -> u8 {
  asked = cli.read<Command>("ants") catch e { return cli.report(e) }
  match asked {
    :run(rule, options) => run(rule, options)
    :survey(options) => run_survey(options)
  }
}

// Whether all that has been printed is known to have been written out.
spec fn is_all_written() -> Bool {
  after Console.print(_) returned _ { Stdout.flush returned :done }
}

fn run(rule_text: Str, options: Run) -> u8 {
  claim result == not_saved or is_all_written()
  claim before study(_, _, budget) {
    budget.fits(1, options.memory.bytes) and budget.max_period == options.max_period.length
  }

  // The study that's printed is of the rule that was asked for.
  claim before report.entry(shown, _) {
    any Rule.parse(text) returned asked { text == rule_text and shown.rule == asked }
  }

  rule = Rule.parse(rule_text) catch problem { return complain(bad_usage, problem.message) }
  if why_refused(options.max_period, options.memory) is some(reason) {
    return complain(bad_usage, reason)
  }

  if options.png is some(file) {
    check_place(file.path()) catch e { return io.report(not_saved, "ants: {e}") }
  }

  share = Budget.alone(options.memory.bytes, options.max_period.length)
  finish_run(study(rule, options.steps.count, share), options)
}

fn why_refused(max_period: Period, memory: Memory) -> Text? {
  if budget.allows_period(memory.bytes, max_period.length) { return none }
  if max_period.length < 1 { return "--max-period must be at least 1" }

  megabytes = max_period.length.ceil_div((1 << 20) / budget.bytes_per_period)
  "--max-period {max_period} needs --memory of at least 1,024 times that, such as {megabytes}M"
}

data OnlyTrying {}

// Fails if the path is a folder, or isn't in one. Any other trouble is left for the real save.
fn check_place(path: Path) {
  found = io.stat(path) catch _ { return }
  if found is some(stat) {
    if stat.kind is :folder { fail io.error(path, :is_folder) }
    return
  }

  // The program may not look at the path's folder. But a save that's given up leaves nothing there.
  io.save_with(path, durable: false, _ => fail OnlyTrying {}) catch e {
    if e is io.Error(refusal) and refusal.reason is :missing | :not_folder | :invalid {
      fail io.error(path, refusal.reason)
    }
  }
}

// Does all that comes after the study, and returns the exit code.
fn finish_run(take found: Study, options: Run) -> u8 {
  // Whatever else goes wrong, the user is told if memory ran out.
  claim if found.fate is :out_of_memory { ask_for_memory called }
  claim after Study.walk_to(_, _) failed _ { ask_for_memory called }
  claim after Sighting.of(_, _) returned seen {
    if seen.lacks_beginning() { ask_for_memory called }
  }

  var is_cut_short = found.fate is :out_of_memory
  if options.keep_going and not is_cut_short {
    found.walk_to(options.steps.count) catch OutOfMemory(_) { is_cut_short = true }
  }

  // The grid is counted and drawn first, as it's freed to make room for finding the beginning.
  census = Census.of(found.walker.grid)
  (grid, colors) = (found.walker.grid, found.walker.rule.colors)
  small: Picture? = if options.width > 0 {
    picture.draw(grid, colors, census.bounds, options.width)
  } else {
    none
  }

  large = options.png.map(_ => picture.draw(grid, colors, census.bounds, png.side))
  sighting = Sighting.of(take found, small)

  Console.print(report.entry(sighting, census))
  if sighting.picture is some(drawing) {
    Console.print("scale    1:{drawing.scale}\n\n{drawing.text(is_color_wanted())}")
  }

  // Each thing that went wrong is said, but the exit code for a loss outranks the one for memory.
  var loss_code: u8? = none, exit_code: u8 = 0
  if options.png is some(file) and large is some(drawing) {
    io.save(file.path(), png.encode(drawing)) catch e {
      loss_code = io.report(not_saved, "ants: {e}")
    }
  }

  flush() catch lost { loss_code = report_loss(lost) }
  if is_cut_short {
    exit_code = ask_for_memory("stopped early, as the ant needs", options.memory)
  }

  if sighting.lacks_beginning() {
    exit_code = ask_for_memory("finding when the repeat began needs", options.memory)
  }

  loss_code else exit_code
}

fn run_survey(options: Survey) -> u8 {
  if why_refused(options.max_period, options.memory) is some(reason) {
    return complain(bad_usage, reason)
  }

  plan = Plan {
    family: options.family() catch problem {
      return complain(bad_usage, "--starts-with {problem.message}")
    },
    steps: options.steps.count,
    max_period: options.max_period.length,
    memory: options.memory.bytes,
    has_pictures: options.pictures,
  }

  core_count = cores.count()
  plan.with_workers(() => conduct(plan, core_count, options))
}

// Only this thread prints.
fn conduct(plan: Plan, core_count: Int, options: Survey) -> u8 {
  claim result == not_saved or is_all_written()

  // No more rules are taken on once a row has been lost.
  claim before survey.Desk.add(_, _) { is_all_written() }

  print_survey(options, deliver => plan.carry_out(core_count, deliver))
}

// Prints the sightings that `carry_out` passes to its argument, and returns the exit code.
fn print_survey(options: Survey, carry_out: fn(fn([Sighting]) fails FsError) fails FsError) -> u8 {
  tally = print_rows(options.latest, carry_out) catch lost { return report_loss(lost) }
  io.print_error(report.summary(tally.counts))
  if tally.guesses_up_to is some(period) { io.print_error(report.caveat(period)) }

  var exit_code: u8 = 0
  if tally.has_too_big {
    exit_code = ask_for_memory("the ants marked too-big need", options.memory)
  }

  if tally.lacks_beginning {
    exit_code = ask_for_memory("finding when some of the repeats began needs", options.memory)
  }

  exit_code
}

// Prints each row as it comes, or with `latest` the ranked ones at the end. Fails if any was lost.
fn print_rows(
  latest: ranking.Places?,
  carry_out: fn(fn([Sighting]) fails FsError) fails FsError,
) -> Tally {
  in_color = is_color_wanted()
  var tally = Tally.new(), leaders = latest.map(places => Ranking.new(places))
  Console.print(report.heading())
  flush()
  carry_out(ready => {
    for sighting in ready {
      tally.add(sighting)
      if edit leaders is some(ranked) {
        rank(edit ranked, sighting)
      } else {
        print_row(report.row(sighting), sighting.picture, in_color)
      }
    }

    flush()
  })

  if leaders is some(ranked) {
    ranked.each_row((row, drawing) => print_row(row, drawing, in_color))
  }

  flush()
  tally
}

fn rank(edit ranked: Ranking, sighting: Sighting) {
  ranked.offer(sighting)
  if report.why_unranked(sighting) is some(reason) { io.print_error("ants: {reason}") }
}

fn print_row(row: Str, drawing: Picture?, in_color: Bool) {
  Console.print(row)
  if drawing is some(one) { Console.print("{one.text(in_color)}\n") }
}

// Fails if anything that has been printed was lost, as on a full disk.
fn flush() {
  if Stdout.flush() is :failed(reason) { fail reason }
}

fn report_loss(reason: FsError) -> u8 {
  claim result == not_saved

  io.report(not_saved, "ants: output was lost: {reason}")
}

fn is_color_wanted() -> Bool {
  if Env.get("NO_COLOR") is some(value) and not value.is_empty() { return false }
  Terminal.is_terminal(:output)
}

fn ask_for_memory(what_needs: Str, limit: Memory) -> u8 {
  complain(out_of_memory, "{what_needs} more than --memory {limit}")
}

fn complain(exit_code: u8, message: Str) -> u8 {
  io.report(exit_code, "ants: {system.unquoted_line(message)}")
}
