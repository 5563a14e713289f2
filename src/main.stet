// The command, which is the only part that uses ports.
import cli
import io
import system
import ./camp
import ./radio { Percent }
import ./script { Script }
import ./season

// Simulates watches, phones and tablets that merge their recordings into runs.
data Options { command: Command }

type Command =
  | play(script: cli.FileOrDash)  // play a script, or standard input for -
  | camp(Camp)                    // make up a training camp, and play it

data Camp {
  runners: season.Runners = 2,  // how many runners there are
  weeks: season.Weeks = 1,      // how long they train
  noise: Percent = 10,          // the percentage of messages that are lost, repeated or out of turn
  seed: Size = 1,               // the same seed gives the same camp
  script: Bool,                 // print its script, and don't play it
}

Options is cli.Cli { command as "COMMAND" }
Camp is cli.Cli

data Failure { exit_code: u8, message: Text }

fn read(file: cli.FileOrDash) -> Text {
  bytes = io.reader_or_stdin(file.path()).read_all() catch e {
    fail Failure { exit_code: 2, message: "{e}" }
  }

  bytes.into_text() else fail Failure { exit_code: 1, message: "the script isn't UTF-8" }
}

fn parse(text: Str) -> Script {
  script.parse(text) catch mistake {
    fail Failure { exit_code: 1, message: "line {mistake.line}: {mistake.message}" }
  }
}

fn run(command: Command) {
  lines = match command {
    :play(file) => camp.play(parse(read(file)))
    :camp(plan) => {
      text = season.script(plan.runners, plan.weeks, plan.noise, plan.seed)
      if plan.script { return Console.print(text.trim_end()) }
      camp.play(script.parse(text) catch _ { panic("a made-up script has no mistakes") })
    }
  }

  for line in lines { Console.print(line) }
}

fn main() -> u8 {
  options = cli.read<Options>("onerun") catch e { return cli.report(e) }
  run(options.command) catch failure {
    return io.report(failure.exit_code, "onerun: {system.unquoted_line(failure.message)}")
  }

  0
}
