// The command line: files, `--random`, mistakes and exit codes.
import server/scenarios { CommandResult, run_command, write_file }
import ../main { expect_mistake, expect_transcript, with_tool }

test "files, mistakes and exit codes" with scenarios {
  with_tool(() => {
    expect run_command("script").stdout
      == "> offices hq\n> show\n  majority: hq\n  hq: no entries\n"
    expect run_command("", input: "# nothing\n") == CommandResult {}
    expect run_command("", input: "offices a\n\nsplit b\nshow") == CommandResult {
      exit_code: 1,
      stdout: "> offices a\n",
      stderr: "exhibits: line 3: there's no office named b\n",
    }

    expect run_command("x")
      == CommandResult { exit_code: 2, stderr: "exhibits: \"x\": no such file or folder\n" }
  })
}

test "an unknown command is refused with a list of the commands" with scenarios {
  message = "expected register, urgent, open, close, split, join, step, settle or show"
  expect_mistake("offices hq\nrush hq Knife\n", 2, message, printed: "> offices hq\n")
}

test "options that don't go together are refused" with scenarios {
  with_tool(() => {
    arguments = each("script --random 1", "--entries 3", "--random 1 --entries=-1", "--random x")
    result = run_command(arguments)
    expect result.exit_code == 2 and result.stdout == ""
  })
}

test "a random run numbers every entry, and its transcript replays" (seed: Int) with scenarios {
  var transcript = ""
  with_tool(() => {
    transcript = run_command("--random={seed} --entries 6").stdout
  })

  expect transcript.count("-> green ") == 5 * 6 and transcript.count("  green   exhibit 6: ") == 5
  expect_transcript(transcript.trim_end())
}

test "a random run goes by its seed, and has 12 entries and some interruptions" with scenarios {
  with_tool(() => {
    transcript = run_command("--random 7").stdout
    expect transcript.count("> register ") == 12
    expect transcript.contains("minority: ") and transcript.contains("red -> yellow")
    expect run_command("--random 7").stdout == transcript
    expect run_command("--random 8").stdout != transcript
  })
}

test "a script in a file is echoed without its comments or its extra white space" with scenarios {
  script = """
    # The harbor inquiry
    offices hq north south
    register hq Survey \t map
    split hq
    register south Tide tables
    settle
    join hq south
    settle
    show

    """
  stdout = """
    > offices hq north south
    > register hq Survey map
      hq        new -> red     hq/1 Survey map
    > split hq
      minority: hq | majority: north south
      hq        red -> yellow  hq/1 Survey map
    > register south Tide tables
      south     new -> red     south/1 Tide tables
    > settle
      north     new -> red     south/1 Tide tables
      north     red -> green   exhibit 1: south/1 Tide tables
      south     red -> green   exhibit 1: south/1 Tide tables
    > join hq south
      majority: hq north south
    > settle
      hq        new -> green   exhibit 1: south/1 Tide tables
      north     new -> yellow  hq/1 Survey map
      south     new -> yellow  hq/1 Survey map
      hq     yellow -> green   exhibit 2: hq/1 Survey map
      north  yellow -> green   exhibit 2: hq/1 Survey map
      south  yellow -> green   exhibit 2: hq/1 Survey map
    > show
      majority: hq north south
      hq:
        green   exhibit 1: south/1 Tide tables
        green   exhibit 2: hq/1 Survey map
      north:
        green   exhibit 1: south/1 Tide tables
        green   exhibit 2: hq/1 Survey map
      south:
        green   exhibit 1: south/1 Tide tables
        green   exhibit 2: hq/1 Survey map

    """
  with_tool(() => {
    write_file("harbor.txt", script)
    expect run_command("harbor.txt") == CommandResult { stdout }
  })
}

test "standard input doesn't stand in for a missing file" with scenarios {
  stderr = "exhibits: \"missing.txt\": no such file or folder\n"
  with_tool(() => {
    expect run_command("missing.txt", input: "offices hq\n")
      == CommandResult { exit_code: 2, stderr }
  })
}

test "--entries says that it needs --random" with scenarios {
  with_tool(() => {
    result = run_command("--entries 3")
    expect result.exit_code == 2 and result.stdout == ""
    expect result.stderr.contains("--entries needs --random")
  })
}

test "a seed always makes up the same script" with scenarios {
  stdout = """
    > offices hq north south east west
    > register east Ferry invoice
      east      new -> red     east/1 Ferry invoice
    > step
      hq        new -> red     east/1 Ferry invoice
    > split north east
      majority: hq south west | minority: north east
      hq        red -> yellow  east/1 Ferry invoice
    > register east Radio statement
      east      new -> red     east/2 Radio statement
    > register south Pilot's logbook
      south     new -> red     south/1 Pilot's logbook
    > step
      hq        new -> red     south/1 Pilot's logbook
      north     new -> red     east/1 Ferry invoice
      north     new -> red     east/2 Radio statement
    > step
      south     new -> yellow  east/1 Ferry invoice
      west      new -> yellow  east/1 Ferry invoice
      west      new -> red     south/1 Pilot's logbook
    > step
      hq     yellow -> green   exhibit 1: east/1 Ferry invoice
      hq        red -> green   exhibit 2: south/1 Pilot's logbook
    > join north hq east
      majority: hq north south east west
      south     red -> yellow  south/1 Pilot's logbook
      west      red -> yellow  south/1 Pilot's logbook
    > join
      majority: hq north south east west
    > settle
      hq        new -> red     east/2 Radio statement
      north     red -> green   exhibit 1: east/1 Ferry invoice
      north     new -> green   exhibit 2: south/1 Pilot's logbook
      south  yellow -> green   exhibit 1: east/1 Ferry invoice
      south  yellow -> green   exhibit 2: south/1 Pilot's logbook
      south     new -> red     east/2 Radio statement
      east      red -> green   exhibit 1: east/1 Ferry invoice
      east      new -> green   exhibit 2: south/1 Pilot's logbook
      west   yellow -> green   exhibit 1: east/1 Ferry invoice
      west   yellow -> green   exhibit 2: south/1 Pilot's logbook
      west      new -> red     east/2 Radio statement
      hq        red -> green   exhibit 3: east/2 Radio statement
      north     red -> green   exhibit 3: east/2 Radio statement
      south     red -> green   exhibit 3: east/2 Radio statement
      east      red -> green   exhibit 3: east/2 Radio statement
      west      red -> green   exhibit 3: east/2 Radio statement
    > show
      majority: hq north south east west
      hq:
        green   exhibit 1: east/1 Ferry invoice
        green   exhibit 2: south/1 Pilot's logbook
        green   exhibit 3: east/2 Radio statement
      north:
        green   exhibit 1: east/1 Ferry invoice
        green   exhibit 2: south/1 Pilot's logbook
        green   exhibit 3: east/2 Radio statement
      south:
        green   exhibit 1: east/1 Ferry invoice
        green   exhibit 2: south/1 Pilot's logbook
        green   exhibit 3: east/2 Radio statement
      east:
        green   exhibit 1: east/1 Ferry invoice
        green   exhibit 2: south/1 Pilot's logbook
        green   exhibit 3: east/2 Radio statement
      west:
        green   exhibit 1: east/1 Ferry invoice
        green   exhibit 2: south/1 Pilot's logbook
        green   exhibit 3: east/2 Radio statement

    """
  with_tool(() => {
    expect run_command("--random 2 --entries 3") == CommandResult { stdout }
  })
}
