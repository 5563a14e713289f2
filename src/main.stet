// The command, which is the only part that uses ports.
import cli
import io
import system
import ./camp
import ./script { Script }

// Simulates watches, phones and tablets that merge their recordings into runs.
data Options { command: Command }

type Command =
  | play(script: cli.FileOrDash)  // play a script, or standard input for -

Options is cli.Cli { command as "COMMAND" }

data Failure { exit_code: u8, message: Text }

fn read(file: cli.FileOrDash) -> Text {
  bytes = io.reader_or_stdin(file.path()).read_all() catch e {
    fail Failure { exit_code: 2, message: "{e}" }
  }

  bytes.into_text() else fail Failure { exit_code: 1, message: "the script isn't UTF-8" }
}

fn parse(text: Str) -> Script {
  script.parse(text) catch mistake {
    fail Failure { exit_code: 1, message: "line {mistake.line}: {mistake.message}" }
  }
}

fn run(command: Command) {
  lines = match command {
    :play(file) => camp.play(parse(read(file)))
  }

  for line in lines { Console.print(line) }
}

fn main() -> u8 {
  options = cli.read<Options>("onerun") catch e { return cli.report(e) }
  run(options.command) catch failure {
    return io.report(failure.exit_code, "onerun: {system.unquoted_line(failure.message)}")
  }

  0
}
