// Carries out a command. This is the only module that prints, or touches a file.
import cli
import cores
import io
import system { FsError }
import ./amounts { Memory }
import ./budget { Budget }
import ./command { Command, Run, Survey }
import ./grid { OutOfMemory }
import ./picture { Picture }
import ./png
import ./portrait { Portrait }
import ./ranking { Ranking }
import ./report { Shortage }
import ./rule { Rule }
import ./sighting { Sighting }
import ./study { Study, study }
import ./survey { Plan }
import ./tally { Tally }

const not_saved: u8 = 1
const bad_usage: u8 = 2
const out_of_memory: u8 = 3

// A PNG or some output that was lost outranks a lack of memory.
table exit_code(has_loss: Bool, lacks_memory: Bool) -> u8 {
  true  | _     => not_saved
  false | true  => out_of_memory
  false | false => 0
}

fn main() -> u8 {
  asked = cli.read<Command>("ants") catch e { return cli.report(e) }
  match asked {
    :run(rule, options) => run(rule, options)
    :survey(options) => run_survey(options)
  }
}

// ---- A run ----

fn run(rule_text: Str, options: Run) -> u8 {
  claim result == not_saved or is_all_written()
  claim before study(_, _, budget) {
    budget.fits(1, options.memory.bytes) and budget.max_period == options.max_period.length
  }

  // The study that's printed is of the rule that was asked for.
  claim before report.entry(shown, _) {
    any Rule.parse(text) returned asked { text == rule_text and shown.rule == asked }
  }

  rule = Rule.parse(rule_text) catch problem {
    return io.report(bad_usage, report.complaint(problem.message))
  }

  if not budget.allows_period(options.memory.bytes, options.max_period.length) {
    return io.report(bad_usage, report.bad_period(options.max_period))
  }

  if options.png is some(file) {
    check_place(file.path()) catch e { return io.report(not_saved, report.bad_png(e)) }
  }

  share = Budget.alone(options.memory.bytes, options.max_period.length)
  finish_run(study(rule, options.steps.count, share), options)
}

data OnlyTrying {}

// Fails if the path is a folder, or isn't in one. Any other trouble is left for the real save.
fn check_place(path: Path) {
  found = io.stat(path) catch _ { return }
  if found is some(stat) {
    if stat.kind is :folder { fail io.error(path, :is_folder) }
    return
  }

  // The program may not look at the path's folder. But a save that's given up leaves nothing there.
  io.save_with(path, durable: false, _ => fail OnlyTrying {}) catch e {
    if e is io.Error(refusal) and refusal.reason is :missing | :not_folder | :invalid {
      fail io.error(path, refusal.reason)
    }
  }
}

// Does all that comes after the study, and returns the exit code.
fn finish_run(take found: Study, options: Run) -> u8 {
  // Whatever else goes wrong, the user is told if memory ran out.
  claim if found.fate is :out_of_memory { ask_for_memory called }
  claim after Study.walk_to(_, _) failed _ { ask_for_memory called }
  claim after Sighting.of(_, _) returned seen {
    if seen.lacks_beginning() { ask_for_memory called }
  }

  is_cut_short = found.fate is :out_of_memory
    or options.keep_going and not walk_on(edit found, options.steps.count)
  portrait = Portrait.of(take found, options.width, has_poster: options.png is not none)
  print_portrait(portrait)

  // Each thing that went wrong is said.
  is_saved = save_png(portrait, options)
  is_written = confirm_output()
  lacks_beginning = portrait.sighting.lacks_beginning()
  if is_cut_short { ask_for_memory(:run_ant, options.memory) }
  if lacks_beginning { ask_for_memory(:run_beginning, options.memory) }
  exit_code(has_loss: not (is_saved and is_written), lacks_memory: is_cut_short or lacks_beginning)
}

// Takes the rest of the steps, or returns false if memory runs out first.
fn walk_on(edit found: Study, steps: Size) -> Bool {
  found.walk_to(steps) catch OutOfMemory(_) { return false }
  true
}

fn print_portrait(portrait: Portrait) {
  Console.print(report.entry(portrait.sighting, portrait.census))
  if portrait.sighting.picture is some(drawing) {
    Console.print(report.scaled(drawing, is_color_wanted()))
  }
}

// Saves the PNG if one was asked for. If that fails, it says so and returns false.
fn save_png(portrait: Portrait, options: Run) -> Bool {
  file = options.png else return true
  poster = portrait.poster else panic("a run with --png has a poster")
  io.save(file.path(), png.encode(poster)) catch e {
    Log.line(report.bad_png(e))
    return false
  }

  true
}

// ---- A survey ----

fn run_survey(options: Survey) -> u8 {
  if not budget.allows_period(options.memory.bytes, options.max_period.length) {
    return io.report(bad_usage, report.bad_period(options.max_period))
  }

  plan = Plan {
    family: options.family() catch problem {
      return io.report(bad_usage, report.bad_prefix(problem))
    },
    steps: options.steps.count,
    max_period: options.max_period.length,
    memory: options.memory.bytes,
    has_pictures: options.pictures,
  }

  core_count = cores.count()
  plan.with_workers(() => conduct(plan, core_count, options))
}

// Only this thread prints.
fn conduct(plan: Plan, core_count: Int, options: Survey) -> u8 {
  claim result == not_saved or is_all_written()

  // No more rules are taken on once a row has been lost.
  claim before survey.Desk.add(_, _) { is_all_written() }

  print_survey(options, deliver => plan.carry_out(core_count, deliver))
}

// Prints the sightings that `carry_out` passes to its argument, and returns the exit code.
fn print_survey(options: Survey, carry_out: fn(fn([Sighting]) fails FsError) fails FsError) -> u8 {
  tally = print_rows(options.latest, carry_out) catch lost { return report_loss(lost) }
  io.print_error(report.summary(tally.counts))
  if tally.guesses_up_to is some(period) { io.print_error(report.caveat(period)) }
  if tally.has_too_big { ask_for_memory(:survey_ants, options.memory) }
  if tally.lacks_beginning { ask_for_memory(:survey_beginnings, options.memory) }
  exit_code(has_loss: false, lacks_memory: tally.has_too_big or tally.lacks_beginning)
}

// Prints each row as it comes, or with `latest` the ranked ones at the end. Fails if any was lost.
fn print_rows(
  latest: ranking.Places?,
  carry_out: fn(fn([Sighting]) fails FsError) fails FsError,
) -> Tally {
  in_color = is_color_wanted()
  var tally = Tally.new(), leaders = latest.map(places => Ranking.new(places))
  Console.print(report.heading())
  flush()
  carry_out(ready => {
    for sighting in ready {
      tally.add(sighting)
      if edit leaders is some(ranked) {
        rank(edit ranked, sighting)
      } else {
        print_row(report.row(sighting), sighting.picture, in_color)
      }
    }

    flush()
  })

  if leaders is some(ranked) {
    ranked.each_row((row, drawing) => print_row(row, drawing, in_color))
  }

  flush()
  tally
}

fn rank(edit ranked: Ranking, sighting: Sighting) {
  ranked.offer(sighting)
  if report.why_unranked(sighting) is some(reason) { io.print_error(reason) }
}

fn print_row(row: Str, drawing: Picture?, in_color: Bool) {
  Console.print(row)
  if drawing is some(one) { Console.print("{one.text(in_color)}\n") }
}

// ---- Output ----

// Whether all that has been printed is known to have been written out.
spec fn is_all_written() -> Bool {
  after Console.print(_) returned _ { Stdout.flush returned :done }
}

// Fails if anything that has been printed was lost, as on a full disk.
fn flush() {
  if Stdout.flush() is :failed(reason) { fail reason }
}

// If any output was lost, it says so and returns false.
fn confirm_output() -> Bool {
  flush() catch lost {
    _ = report_loss(lost)
    return false
  }

  true
}

fn report_loss(reason: FsError) -> u8 {
  claim result == not_saved

  io.report(not_saved, report.lost_output(reason))
}

fn is_color_wanted() -> Bool {
  if Env.get("NO_COLOR") is some(value) and not value.is_empty() { return false }
  Terminal.is_terminal(:output)
}

fn ask_for_memory(shortage: Shortage, limit: Memory) {
  Log.line(report.lack_of_memory(shortage, limit))
}
