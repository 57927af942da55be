// The command line: files, `--random`, mistakes and exit codes.
import server/scenarios { CommandResult, run_command }
import ../main { expect_mistake, expect_transcript, with_tool }

test "files, mistakes and exit codes" with scenarios {
  with_tool(() => {
    expect run_command("script").stdout
      == "> offices hq\n> show\n  majority: hq\n  hq: no entries\n"
    expect run_command("", input: "# nothing\n") == CommandResult {}
    expect run_command("", input: "offices a\n\nsplit b\nshow") == CommandResult {
      exit_code: 1,
      stdout: "> offices a\n",
      stderr: "exhibits: line 3: there's no office named b\n",
    }

    expect run_command("x")
      == CommandResult { exit_code: 2, stderr: "exhibits: \"x\": no such file or folder\n" }
  })
}

test "an unknown command is refused with a list of the commands" with scenarios {
  message = "expected register, urgent, open, close, split, join, step, settle or show"
  expect_mistake("offices hq\nrush hq Knife\n", 2, message, printed: "> offices hq\n")
}

test "options that don't go together are refused" with scenarios {
  with_tool(() => {
    arguments = each("script --random 1", "--entries 3", "--random 1 --entries=-1", "--random x")
    result = run_command(arguments)
    expect result.exit_code == 2 and result.stdout == ""
  })
}

test "a random run numbers every entry, and its transcript replays" (seed: Int) with scenarios {
  var transcript = ""
  with_tool(() => {
    transcript = run_command("--random={seed} --entries 6").stdout
  })

  expect transcript.count("-> green ") == 5 * 6 and transcript.count("  green   exhibit 6: ") == 5
  expect_transcript(transcript.trim_end())
}

test "a random run goes by its seed, and has 12 entries and some interruptions" with scenarios {
  with_tool(() => {
    transcript = run_command("--random 7").stdout
    expect transcript.count("> register ") == 12
    expect transcript.contains("minority: ") and transcript.contains("red -> yellow")
    expect run_command("--random 7").stdout == transcript
    expect run_command("--random 8").stdout != transcript
  })
}
