// These tests run the real main on a simulated machine.
import server/scenarios {
  CommandResult, main_host, read_file, read_file_bytes, run_command, write_file,
}
import ./samples { Recipe }
import ./setup { sighted }

fn with_tool(scene: fn()) { scenarios.run(main, autostart: false, scene) }

fn has_line(result: CommandResult, line: Str) -> Bool { result.stdout.lines().has(line) }

// ---- Runs ----

test "run names a highway or a loop" with scenarios {
  with_tool(() => {
    expect has_line(run_command("run RL"), "fate     highway, with period 104 and drift (-2, -2)")
    expect has_line(run_command("run RR"), "fate     loop, with period 8")
  })
}

test "run says when a highway or a loop began, after its fate" with scenarios {
  entries = [
    """
      rule     RL
      fate     highway, with period 104 and drift (-2, -2)
      began    step 9,977, at (-15, 10)
      steps    12,998 (16% looked up)
      ant      at (-73, -51), facing south
      painted  1,062 cells, from (-75, -54) to (29, 22)

      """,
    """
      rule     RLRL
      fate     highway, with period 104 and drift (-2, -2)
      began    step 10,077, at (-15, 8)
      steps    12,653 (13% looked up)
      ant      at (-65, -46), facing east
      painted  1,474 cells, from (-69, -48) to (29, 22)

      """,
  ]
  with_tool(() => {
    expect run_command("run RL -w 0") == CommandResult { stdout: entries[0] }
    expect run_command("run RLRL -w 0") == CommandResult { stdout: entries[1] }
    expect has_line(run_command("run RR"), "began    step 0, at (0, 0)")
    for options in ["-n 10700", "-n 1e7 --keep-going", "-m 32M", "-m 16G"] {
      expect has_line(run_command("run RL {options}"), "began    step 9,977, at (-15, 10)")
    }
  })
}

test "--keep-going takes exactly the steps that were asked for" with scenarios {
  with_tool(() => {
    result = run_command("run NN --steps 2e3 --keep-going")
    expect result.exit_code == 0
    expect has_line(result, "fate     highway, with period 1 and drift (0, 1)")
    expect has_line(result, "ant      at (0, 2000), facing north")
    expect has_line(result, "painted  2,000 cells, from (0, 0) to (0, 1999)")
    expect has_line(run_command("run RL --steps 0"), "steps    0 (0% looked up)")
  })
}

test "run prints a whole entry, with a picture unless the width is 0" with scenarios {
  entry = """
    rule     RL
    fate     disorder? This is a guess, as no period up to 3 was found
    steps    6 (0% looked up)
    ant      at (-1, 1), facing north
    painted  4 cells, from (-1, -1) to (1, 0)

    """
  with_tool(() => {
    expect run_command("run RL -n 6") == CommandResult { stdout: entry + "scale    1:1\n\n▀▄█\n" }
    expect run_command("run RL -n 6 -w 0") == CommandResult { stdout: entry }
  })
}

test "a picture is scaled down to fit its width" with scenarios {
  entry = """
    rule     RL
    fate     highway, with period 104 and drift (-2, -2)
    began    step 9,977, at (-15, 10)
    steps    12,998 (16% looked up)
    ant      at (-73, -51), facing south
    painted  1,062 cells, from (-75, -54) to (29, 22)
    scale    1:3

                       ▄▄░▒▒▀░▒▒▒▒▄
                      ▄▒▒▒▓▓▓▓▓▒▒█▒▒░
                     ▄▒▒▒▒▒▓▓▒▒▒▒▓▓▒▒▒
                   ▄▒▒▓▒▒▒▓▓▓▓▓▒▓▓▓▒▒▒░
                 ▄▒▒▓▒▀░▄▒▓▓▒▓▓▒▒▓▓▓▒▒
               ▄▒▒▓▒▀     ▀▒░▒▒▓▒▒▒▓▓▒
             ▄▒▒▓▒▀          ▀ ▀ ▀░▓▓▓▒
           ▄▒▒▓▒▀                 ▀▀▀▀▀
         ▄▒▒▓▒▀
       ▄▒▒▓▒▀
     ▄▒▒▓▒▀
    ▒▒▓▒▀
    ▒▒▀

    """
  with_tool(() => {
    expect run_command("run RL -w 40") == CommandResult { stdout: entry }
  })
}

// ---- The command line, and --steps ----

test "a bad command line is refused" with scenarios {
  with_tool(() => {
    expect run_command("run RX") == CommandResult {
      exit_code: 2,
      stderr: "ants: a rule is a string of R, L, N and U, or a table in braces\n",
    }

    for arguments in ["", "run", "run RL -n x", "run RL -m 1M"] {
      expect run_command(arguments).exit_code == 2
    }
  })
}

test "a decimal point in --steps is taken, and a decimal comma is refused" with scenarios {
  entry = """
    rule     RLR
    fate     disorder? This is a guess, as no period up to 256 was found
    steps    2,500 (0% looked up)
    ant      at (-2, -6), facing north
    painted  216 cells, from (-12, -11) to (10, 13)

    """
  rows = """
    fate       period     drift       began       steps  rule
    loop           12       0,0           0        1020  RRR
    highway        18      1,-1          39         142  RRL
    disorder?       -         -           -        1500  RLR
    disorder?       -         -           -        1500  RLL

    """
  with_tool(() => {
    for arguments in ["run RLR -n 2,5e3 -w 0", "survey -c 3 -n 2,5e3", "survey -c 3 -n 1.2345e3"] {
      result = run_command(arguments)
      expect result.exit_code == 2 and result.stdout == ""
      expect result.stderr.contains("--steps") and result.stderr.contains("2,000,000 or 2.5e9")
    }

    expect run_command("run RLR -n 2.5e3 -w 0") == CommandResult { stdout: entry }
    expect run_command("survey -c 3 -n 1.5e3") == CommandResult {
      stdout: rows,
      stderr: "4 tables: 2 disorder?, 1 highway, 1 loop\nperiods over 256 weren't looked for\n",
    }
  })
}

// ---- Guesses, and --max-period ----

test "a guess says up to which period it looked" with scenarios {
  entry = """
    rule     RRRRRRRLLRRLRRR
    fate     pattern? This is a guess, as no period up to 31,250 was found
    steps    1,000,000 (3% looked up)
    ant      at (546, -536), facing north
    painted  23,425 cells, from (-34, -552) to (552, 38)

    """
  with_tool(() => {
    expect run_command("run RRRRRRRLLRRLRRR -n 1e6 -w 0") == CommandResult { stdout: entry }
    expect run_command("survey -c 15 --starts-with RRRRRRRLLRRLRRR").stderr
      == "1 table: 1 pattern?\nperiods over 31,250 weren't looked for\n"
  })
}

// Returns the number that a run's guess gives, or none if the fate isn't a guess.
fn periods_ruled_out(result: CommandResult) -> Int? {
  (_, some(reason)) = result.stdout.lines()[1].cut_text("? This is a guess") else return none
  number = reason.strip_prefix(", as no period up to ")?.strip_suffix(" was found")
  number?.replace(",", "").to_int() else panic("the guess gives no period")
}

// A long run gives the ant's repeat. Then it gets about as few steps as could find that.
test "a guess hides no period up to its number, unless the repeat began late" (recipe: Recipe)
    with scenarios {
  set_time_limit(120s)
  known = sighted(recipe.rule(), 100_000)
  (:repeats(found), some(first)) = (known.fate, known.beginning) else return
  (period, began) = (found.period, first.steps)
  with_tool(
    () => for edge in [2 * period, 32 * period, began + 512, began * 16 / 15] {
      for steps in max(edge - 1, 0)..=edge + 1 {
        result = run_command("run '{known.rule.name()}' -n {steps} -w 0")
        longest = periods_ruled_out(result) else continue
        expect longest == min(max(steps / 32, 256), steps / 2)
        expect period > longest or began > steps - max(steps / 16, 512)
      }
    }
  )
}

test "--max-period is the longest period that's found, by a run or a survey" with scenarios {
  rows = """
    fate       period     drift       began       steps  rule
    loop            8       0,0           0        4112  RR
    pattern?        -         -           -       20000  RL

    """
  with_tool(() => {
    expect has_line(
      run_command("run RL -n 20,000 --max-period 1.04e2"),
      "fate     highway, with period 104 and drift (-2, -2)",
    )

    for longest in [1, 2, 103] {
      expect periods_ruled_out(run_command("run RL -n 20,000 --max-period {longest}")) == longest
    }

    expect run_command("survey -c 2 -n 20,000 --max-period 104").stderr
      == "2 tables: 1 highway, 1 loop\n"
    expect run_command("survey -c 2 -n 20,000 --max-period 103") == CommandResult {
      stdout: rows,
      stderr: "2 tables: 1 loop, 1 pattern?\nperiods over 103 weren't looked for\n",
    }
  })
}

test "--max-period is at least 1, and above the default it needs the memory" with scenarios {
  command = each("run RL -n 6", "survey -c 2 -n 6")
  needs = "needs --memory of at least 1,024 times that, such as"
  refusals: List<(Text, Text)> = [
    ("0", "must be at least 1"),
    ("1048577", "1,048,577 {needs} 1025M"),
    ("3e6", "3,000,000 {needs} 2930M"),
    ("3e6 -m 3071999999", "3,000,000 {needs} 2930M"),
    ("7e16 -m 1000G", "70,000,000,000,000,000 {needs} 68359375000000M"),
  ]
  with_tool(() => {
    for (arguments, reason) in refusals {
      expect run_command("{command} --max-period {arguments}")
        == CommandResult { exit_code: 2, stderr: "ants: --max-period {reason}\n" }
    }

    for arguments in ["x", "-1", "2,5e3", "1.5", "8e16", ""] {
      result = run_command("{command} --max-period {arguments}")
      expect result.exit_code == 2 and result.stdout == ""
      expect result.stderr.contains("--max-period")
    }

    for arguments in ["1", "1,048,576 -m 32M", "3e6 -m 3072000000", "3e6 -m 2930M"] {
      expect run_command("{command} --max-period {arguments}").exit_code == 0
    }
  })
}

// ---- --png ----

test "--png saves an image" with scenarios {
  with_tool(() => {
    expect run_command("run RL -n 6 --png ant.png").exit_code == 0
    image = read_file_bytes("ant.png") else panic("it was just saved")
    expect (image.be32(16), image.be32(20)) == (999, 666)
  })
}

// The disk has the file old.png, and the folder `folder` with another in it.
test "a run is taken only if its --png is a file's name in a folder that's there" with scenarios {
  (start, is_in_folder) = each<(Str, Bool)>(
    ("", true),
    ("./", true),
    ("folder/", true),
    ("missing/", false),
    ("folder/missing/", false),
    ("old.png/", false),
  )

  with_tool(() => {
    for name in ["old.png", "folder/old.png", "folder/folder/old.png"] { write_file(name, "old") }
    for end in ["folder", "folder/", ".", "missing/", "old.png/", "new.png", "old.png"] {
      path = start + end
      result = run_command("run RL -n 6 --png {path}")
      if is_in_folder and end.ends_with(".png") {
        expect result.exit_code == 0 and read_file_bytes(path.trim_prefix("./"))?.be32(16) == 999
      } else {
        expect result.exit_code == 1 and result.stdout == "" and result.stderr.contains(path)
        expect read_file("old.png") == "old"
      }

      if path == "missing/new.png" {
        expect result.stderr == "ants: \"missing/new.png\": no such file or folder\n"
      }
    }
  })
}

test "a --png that's a folder is refused before the walk, and the folder is left as it was"
    with scenarios {
  with_tool(() => {
    write_file("pictures/old.txt", "old\n")
    before = main_host().edit_disk((edit disk) => (disk.files, disk.folders))
    result = run_command("run RLR -n 1e12 --png pictures")
    expect result.exit_code == 1 and result.stdout == "" and result.stderr.contains("pictures")
    expect main_host().edit_disk((edit disk) => (disk.files, disk.folders)) == before
  })
}

test "a PNG that fails at the end doesn't hide the report, or that memory ran out" with scenarios {
  with_tool(() => {
    main_host().edit_disk((edit disk) => { disk.free_bytes = 100 })
    result = run_command("run NNNNN --steps 1e12 --keep-going --memory 32M --png a.png")
    expect result.exit_code == 1
    expect has_line(result, "fate     highway, with period 1 and drift (0, 1)")
    expect result.stderr.contains("a.png")
    expect result.stderr.contains("ants: stopped early, as the ant needs more than --memory 32M\n")
  })
}

// ---- Surveys ----

test "survey prints a row for each rule, and then a summary" with scenarios {
  rows = """
    fate       period     drift       began       steps  rule
    loop            8       0,0           0        4112  RR
    highway       104     -2,-2        9977       12998  RL

    """
  with_tool(() => {
    expect run_command("survey --colors 2")
      == CommandResult { stdout: rows, stderr: "2 tables: 1 highway, 1 loop\n" }
    expect run_command("survey --colors 2 --steps 6 --pictures").stdout.ends_with("RL\n▀▄█\n\n")
    expect run_command("survey -c 1 -s 2 --all-turns").stderr.starts_with("40 tables: ")
    expect run_command(each("survey", "survey -c 0", "survey -c 2 -s 256")).exit_code == 2
  })
}

test "--states surveys full tables" with scenarios {
  rows = """
    fate       period     drift       began       steps  rule
    loop            4       0,0           0        4104  \{\{\{0,2,0}},\{\{0,2,0}}}
    loop            4       0,0           0        4104  \{\{\{0,2,0}},\{\{0,2,1}}}
    loop            4       0,0           0        4104  \{\{\{0,2,0}},\{\{0,8,0}}}
    loop            4       0,0           0        4104  \{\{\{0,2,0}},\{\{0,8,1}}}
    loop            4       0,0           0        4104  \{\{\{0,2,1}},\{\{0,2,0}}}
    loop            4       0,0           1        4104  \{\{\{0,2,1}},\{\{0,2,1}}}
    highway         2       1,1           0          19  \{\{\{0,2,1}},\{\{0,8,0}}}
    loop            4       0,0           1        4104  \{\{\{0,2,1}},\{\{0,8,1}}}

    """
  with_tool(() => {
    expect run_command("survey -c 1 -s 2")
      == CommandResult { stdout: rows, stderr: "8 tables: 1 highway, 7 loop\n" }
  })
}

// ---- --latest ----

test "--latest lists the latest first, with ties in the survey's order" with scenarios {
  set_time_limit(120s)
  rows = """
    fate       period     drift       began       steps  rule
    highway        25       0,1          90         212  RRU
    highway        15       0,1          46         116  RUR
    highway        18      1,-1          39         142  RRL
    highway        15       1,0          36         150  RUN
    highway         3       0,1           2          20  UNU
    loop           12       0,0           0        4128  RRR
    highway        18       0,2           0         100  RLN
    loop          276       0,0           0       13329  RLU
    loop           36       0,0           0        4224  RUU
    highway         1       0,1           0           6  NRR
    highway         1       0,1           0           6  NRL
    highway         1       0,1           0           6  NRN

    """
  with_tool(() => {
    all = run_command("survey -c 3 --all-turns -n 1e5")
    expect all.stderr.starts_with("36 tables: ")
    expect run_command("survey -c 3 --all-turns -n 1e5 --latest 12")
      == CommandResult { stdout: rows, stderr: all.stderr }
  })
}

test "--latest lists all that there are, with their usual pictures" with scenarios {
  with_tool(() => {
    usual = run_command("survey -c 2 --pictures").stdout
    (heading, some(rest)) = usual.cut_text("loop") else panic("RR is a loop")
    (rr, some(rl)) = rest.cut_text("highway") else panic("RL is a highway")
    expect run_command("survey -c 2 --pictures --latest 1000").stdout
      == "{heading}highway{rl}loop{rr}"
    expect run_command("survey -c 2 --pictures --latest 1").stdout == "{heading}highway{rl}"
    expect run_command("survey -c 2 -n 6 --latest 5") == CommandResult {
      stdout: heading,
      stderr: "2 tables: 2 disorder?\nperiods over 3 weren't looked for\n",
    }
  })
}

test "a ranked row keeps its picture, even if that's blank" with scenarios {
  rows = """
    fate       period     drift       began       steps  rule
    highway        18      1,-1          39         142  RRL
     ▄▀▀▄
    █  ▀▓
     ▀▄  ▀▄
       ▀▄ ▄▓▄
         ▀█▄

    loop           12       0,0           0        4128  RRR



    """
  with_tool(() => {
    expect run_command("survey -c 3 -n 1e4 --pictures --latest 2") == CommandResult {
      stdout: rows,
      stderr: "4 tables: 2 disorder?, 1 highway, 1 loop\nperiods over 312 weren't looked for\n",
    }
  })
}

test "a bad --latest is refused by name" with scenarios {
  with_tool(
    () => for count in ["0", "1001", "-1", "x", "2.5", "''", "99999999999999999999", ""] {
      result = run_command("survey -c 2 --latest {count}")
      expect result.exit_code == 2 and result.stdout == "" and result.stderr.contains("--latest")
    }
  )
}

// ---- --starts-with ----

test "--starts-with lists and counts only the strings that begin so" with scenarios {
  rows = """
    fate       period     drift       began       steps  rule
    disorder?       -         -           -     1000000  RRLRRR
    highway        18      1,-1          55         142  RRLRRL
    disorder?       -         -           -     1000000  RRLRLR
    disorder?       -         -           -     1000000  RRLRLL
    disorder?       -         -           -     1000000  RRLLRR
    disorder?       -         -           -     1000000  RRLLRL
    disorder?       -         -           -     1000000  RRLLLR
    disorder?       -         -           -     1000000  RRLLLL

    """
  with_tool(() => {
    result = run_command("survey -c 6 --starts-with RRL")
    expect result.exit_code == 0 and result.stdout == rows
    expect result.stderr
      == "8 tables: 7 disorder?, 1 highway\nperiods over 31,250 weren't looked for\n"
  })
}

test "--starts-with is written as for run, and may have U with --all-turns" with scenarios {
  rows = """
    fate       period     drift       began       steps  rule
    highway         9       0,1           3          68  RURR
    disorder?       -         -           -      100000  RURL
    disorder?       -         -           -      100000  RURN
    loop           48       0,0           0        4224  RURU
    highway       339      -5,0       43564       45122  RULR
    highway        18       0,2           0         100  RULL
    disorder?       -         -           -      100000  RULN
    highway       196     -2,-2       19449       24196  RULU
    highway        34       0,2         605         978  RUNR
    disorder?       -         -           -      100000  RUNL
    disorder?       -         -           -      100000  RUNN
    pattern?        -         -           -      100000  RUNU
    disorder?       -         -           -      100000  RUUR
    pattern?        -         -           -      100000  RUUL
    highway        40       2,0          48         284  RUUN
    loop           48       0,0           0        4224  RUUU

    """
  with_tool(() => {
    result = run_command("survey -c 4 --all-turns --starts-with ru -n 1e5")
    expect result.exit_code == 0 and result.stdout == rows
    expect result.stderr
      == "16 tables: 6 disorder?, 6 highway, 2 loop, 2 pattern?\nperiods over 3,125 weren't looked for\n"
    expect run_command("survey -c 4 --all-turns --starts-with ' Ru ' -n 1e5") == result
  })
}

test "--latest ranks only the strings that begin with --starts-with" with scenarios {
  set_time_limit(120s)
  rows = """
    fate       period     drift       began       steps  rule
    highway       144       2,2      607010      621992  RRLLLRLLLLLR
    highway       176      2,-2      484879      502506  RRLLLRRLRLRR
    highway       168       2,2      387081      405883  RRLLRRLLLRRR

    """
  with_tool(() => {
    result = run_command("survey -c 12 --starts-with RRLL --latest 3")
    expect result.exit_code == 0 and result.stdout == rows
    expect result.stderr.starts_with("256 tables: ")
  })
}

test "--starts-with may leave just one string" with scenarios {
  rows = """
    fate       period     drift       began       steps  rule
    highway       384      -4,4      256241      274284  RRLR

    """
  with_tool(() => {
    result = run_command("survey -c 4 --starts-with RRLR")
    expect result.exit_code == 0 and result.stdout == rows
    expect result.stderr == "1 table: 1 highway\n"
  })
}

test "--starts-with goes straight to four strings of 40 turns" with scenarios {
  rows = """
    fate       period     drift       began       steps  rule
    disorder?       -         -           -     1000000  RLLRLLRRLRRLRRLRRLRRLRRLRRLRRLRRLRRLRLRR
    disorder?       -         -           -     1000000  RLLRLLRRLRRLRRLRRLRRLRRLRRLRRLRRLRRLRLRL
    disorder?       -         -           -     1000000  RLLRLLRRLRRLRRLRRLRRLRRLRRLRRLRRLRRLRLLR
    disorder?       -         -           -     1000000  RLLRLLRRLRRLRRLRRLRRLRRLRRLRRLRRLRRLRLLL

    """
  with_tool(() => {
    result = run_command("survey -c 40 --starts-with RLLRLLRRLRRLRRLRRLRRLRRLRRLRRLRRLRRLRL")
    expect result.exit_code == 0 and result.stdout == rows
    expect result.stderr == "4 tables: 4 disorder?\nperiods over 31,250 weren't looked for\n"
  })
}

test "--starts-with lists a string that turns left first, with its own drift and picture"
    with scenarios {
  with_tool(() => {
    expect has_line(run_command("run LR"), "fate     highway, with period 104 and drift (2, -2)")
    row = run_command("survey -c 2 --starts-with L").stdout.lines()[1]
    expect row.words().list() is ["highway", "104", "2,-2", "9977", _, "LR"]
    expect run_command("survey -c 2 --starts-with LR -n 6 --pictures").stdout
      .ends_with("LR\n█▄▀\n\n")
  })
}

test "--starts-with lists mirror images once if it has no R or L" with scenarios {
  rows = """
    fate       period     drift       began       steps  rule
    highway         1       0,1           0          10  NR
    highway         1       0,1           0          10  NN
    highway         1       0,1           0          10  NU

    """
  with_tool(() => {
    expect run_command("survey -c 2 --all-turns --starts-with N")
      == CommandResult { stdout: rows, stderr: "3 tables: 3 highway\n" }
  })
}

test "a bad --starts-with is refused by name, with its reason" with scenarios {
  bad_letter = "can only have the letters R, L, N and U"
  has_states = "is only for strings of turns, so it can't be used with --states"
  refusals: List<(Text, Text)> = [
    ("''", "can't be empty"),
    ("' '", "can't be empty"),
    ("RRLR", "can't be longer than --colors"),
    ("R".repeat(256), "can't be longer than --colors"),
    ("RX", bad_letter),
    ("'R L'", bad_letter),
    ("éé", bad_letter),
    (`'{{{1,2,0},{0,8,0}}}'`, bad_letter),
    ("RU", "can only have N or U with --all-turns"),
    ("n", "can only have N or U with --all-turns"),
    ("R -s 1", has_states),
    ("R -s 2", has_states),
  ]
  with_tool(
    () => for (arguments, reason) in refusals {
      expect run_command("survey -c 3 --starts-with {arguments}")
        == CommandResult { exit_code: 2, stderr: "ants: --starts-with {reason}\n" }
    }
  )
}

// ---- Runs that fill their memory ----

test "a beginning is found under the smallest limit, for an ant that all but fills it"
    with scenarios {
  set_time_limit(120s)
  with_tool(() => {
    result = run_command("run '{samples.tiring_scribbler().name()}' --memory 32M -w 0")
    expect result.exit_code == 0
    expect has_line(result, "began    step 3,500,015, at (0, -233327)")
  })
}

test "running out of memory is said plainly, and a proved fate still stands" with scenarios {
  with_tool(() => {
    result = run_command("run NNNNN --steps 1e12 --keep-going --memory 32M")
    expect result.exit_code == 3
    expect result.stderr == "ants: stopped early, as the ant needs more than --memory 32M\n"
    expect has_line(result, "fate     highway, with period 1 and drift (0, 1)")
    expect has_line(result, "began    step 0, at (0, 0)")
  })
}

test "an ant whose ground really doesn't fit is stopped, with no fate" with scenarios {
  set_time_limit(120s)
  with_tool(() => {
    result = run_command("run '{samples.scribbler().name()}' --steps 1e9 --memory 32M -w 0")
    expect result.exit_code == 3
    expect result.stderr == "ants: stopped early, as the ant needs more than --memory 32M\n"
    expect has_line(result, "fate     unknown, as memory ran out")
    expect not result.stdout.contains("began")
  })
}

// ---- Stand-ins for main ----
// Some ways of running out of memory take too many steps to reach under 32M. So each of these reads
// the options and prints as main does, but gives its own ants next to no memory.

fn run_with_no_room_to_search() -> u8 {
  options = cli.read<Run>("ants") catch e { return cli.report(e) }
  rule = Rule.of_turns([:right, :right])
  finish_run(study(rule, options.steps.count, samples.no_room_to_search), options)
}

fn survey_with_tiny_budget() -> u8 {
  options = cli.read<Survey>("ants") catch e { return cli.report(e) }
  tiny = Budget { max_period: 1000, grid_bytes: 10_000, watch_bytes: 1 << 20 }
  print_survey(
    options,
    deliver => for name in ["RLR", "RL", "RR"] {
      rule = Rule.parse(name) catch _ { panic("these are all rules") }
      deliver([sighted(rule, 1 << 40, tiny)])
    },
  )
}

fn survey_with_no_room_to_search() -> u8 {
  options = cli.read<Survey>("ants") catch e { return cli.report(e) }
  print_survey(options, deliver => deliver([
    sighted(Rule.of_turns([:right, :right]), 10_000, samples.no_room_to_search),
    sighted(Rule.of_turns([:right, :left]), 20_000),
  ]))
}

test "with no room to find the beginning, the fate stands, and run says why" with scenarios {
  scenarios.run(run_with_no_room_to_search, autostart: false, () => {
    result = run_command("-m 32M")
    expect result.exit_code == 3
    expect result.stderr == "ants: finding when the repeat began needs more than --memory 32M\n"
    expect has_line(result, "fate     loop, with period 8")
    expect has_line(result, "began    unknown, as memory ran out")
  })
}

test "a survey with an ant that's too big goes on, exits with 3 and says why" with scenarios {
  rows = """
    fate       period     drift       began       steps  rule
    too-big         -         -           -      584797  RLR
    highway       104     -2,-2        9977       12998  RL
    loop            8       0,0           0        4112  RR

    """
  errors = """
    3 tables: 1 highway, 1 loop, 1 too-big
    ants: the ants marked too-big need more than --memory 32M

    """
  scenarios.run(survey_with_tiny_budget, autostart: false, () => {
    ranked = run_command("-c 2 -m 32M --latest 3")
    expect ranked.exit_code == 3
      and ranked.stderr == "ants: RLR is too-big, and isn't ranked\n" + errors
    expect ranked.stdout.lines() == rows.lines().filter(row => not row.ends_with("RLR"))

    expect run_command("-c 2 -m 32M")
      == CommandResult { exit_code: 3, stdout: rows, stderr: errors }
  })
}

test "a survey shows ? for a beginning that it had no room to find, and says why" with scenarios {
  rows = """
    fate       period     drift       began       steps  rule
    loop            8       0,0           ?        4112  RR
    highway       104     -2,-2        9977       12998  RL

    """
  errors = """
    2 tables: 1 highway, 1 loop
    ants: finding when some of the repeats began needs more than --memory 32M

    """
  named = "ants: RR isn't ranked, as memory ran out before its beginning was found\n"
  scenarios.run(survey_with_no_room_to_search, autostart: false, () => {
    ranked = run_command("-c 2 -m 32M --latest 3")
    expect ranked.exit_code == 3 and ranked.stderr == named + errors
    expect ranked.stdout.lines() == rows.lines().filter(row => not row.ends_with("RR"))

    expect run_command("-c 2 -m 32M")
      == CommandResult { exit_code: 3, stdout: rows, stderr: errors }
  })
}
