import cli
import io
import printf
import ./inquiry
import ./script { Mistake }
import ./simulator { Simulator }

// Simulates offices that number an inquiry's evidence, and prints each entry's changes of color.
// It reads a script from SCRIPT or standard input, with one of these on each line:
//
//   offices NAME...        name the offices, which start connected (the first line)
//   register OFFICE TITLE  register an entry at an office
//   urgent OFFICE TITLE    register an entry that goes ahead of others that are waiting
//   open NAME at OFFICE    add an office to this one's group, and register a notice of it
//   close NAME at OFFICE   register a notice that an office closes
//   split OFFICE...        make these offices a group, cut off from the rest
//   join [OFFICE...]       reconnect these offices' groups, or all
//   step [OFFICE...]       let these offices, or all, read their waiting messages
//   settle                 step until no message is left
//   show                   print each office's lists
data Options {
  script: cli.File?,
  random: Int?,    // make up a script for five offices from this seed
  entries: Size?,  // how many entries that script registers (12 if not given)
}
  where script is none or random is none, "give a SCRIPT or --random, but not both",
    entries is none or random is not none, "--entries needs --random"

Options is cli.Cli {
  script as "SCRIPT", random as "--random SEED", entries as "--entries N"
}

const default_entry_count = 12

// Names and titles are other people's text, which mustn't control the terminal.
claim before Console.print(line) { not line.chars.remaining().any(c => c.is_unsafe_to_print()) }
claim never uses Console.print except [Console.print, cli.read, cli.report]

fn print(line: Str) { Console.print(printf.replace_control_chars(line)) }

// The simulator is none until the script has named the offices.
fn run_line(edit simulator: Simulator?, line: [u8]) {
  words = script.words_of(line) else return
  var report = List<Text>()
  if edit simulator is some(running) {
    report = running.run(words)
  } else {
    simulator = Simulator(words)
  }

  print("> {words.join(" ")}")
  for reported in report { print("  {reported}") }
}

fn run_script(file: cli.File?) -> u8 {
  var simulator: Simulator? = none, line_number = 0
  io.reader_or_stdin(file?.path()).each_line(line => {
    line_number += 1
    run_line(edit simulator, line)
  }) catch e {
    return match e {
      Mistake(mistake) => io.report(1, "exhibits: line {line_number}: {mistake}")
      io.Error(reason) => io.report(2, "exhibits: {reason}")
    }
  }

  0
}

fn run_random(seed: Int, entry_count: Size) {
  var simulator: Simulator? = none
  inquiry.improvise(seed, entry_count, line => run_line(edit simulator, line)) catch mistake {
    panic("a made-up script has a mistake: {mistake}")
  }
}

fn main() -> u8 {
  options = cli.read<Options>("exhibits") catch e { return cli.report(e) }
  seed = options.random else return run_script(options.script)
  run_random(seed, options.entries else default_entry_count)
  0
}
