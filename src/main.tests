// These tests run the real main on a simulated machine.
import server/scenarios { CommandResult, run_command }

const tuesday: [u8] = embed "../examples/tuesday.txt"
const tuesday_output: [u8] = embed "../examples/tuesday.out"

fn with_tool(scene: fn()) { scenarios.run(main, autostart: false, scene) }

test "the example" with scenarios {
  with_tool(() => {
    scenarios.write_file("tuesday.txt", tuesday)
    expect run_command("play tuesday.txt") == CommandResult { stdout: tuesday_output.utf8_lossy() }
  })
}

test "a script's file may have comments, blank lines and two watches for a runner" with scenarios {
  input = """
    # Two watches and a phone

    watch b amina
    watch a amina
    phone p amina
    day 2027-01-05
    record b 06:00-07:00 12000
    record a 06:10-06:20 2100 06:30-06:40 2200  # paused once
    record p 05:50-07:10 16000
    """
  stdout = """
    == After all devices have met, they agree ==
    amina, week of 2027-01-04: 16,300 m
      2027-01-05 05:50:00-07:10:00  16,300 m
                 05:50:00-06:00:00   2,000 m  p
                 06:00:00-06:10:00   2,000 m  b
                 06:10:00-06:20:00   2,100 m  a
                 06:20:00-06:30:00   2,000 m  b
                 06:30:00-06:40:00   2,200 m  a
                 06:40:00-07:00:00   4,000 m  b
                 07:00:00-07:10:00   2,000 m  p

    """
  with_tool(() => {
    scenarios.write_file("two.txt", input)
    expect run_command("play two.txt") == CommandResult { stdout }
  })
}

test "a correction of a run that hasn't arrived is refused, and play goes on" with scenarios {
  input = """
    watch w amina
    tablet t
    day 2027-01-04
    record w 06:00-06:10 2000
    delete t amina 06:05
    distance w amina 06:05-06:11 5
    """
  stdout = """
    t changed nothing: it shows no run of amina's at 2027-01-04 06:05:00
    w changed nothing: it shows no run of amina's over all of 2027-01-04 06:05:00-06:11:00

    == After all devices have met, they agree ==
    amina, week of 2027-01-04: 2,000 m
      2027-01-04 06:00:00-06:10:00   2,000 m
                 06:00:00-06:10:00   2,000 m  w

    """
  with_tool(() => {
    expect run_command("play -", input: input) == CommandResult { stdout }
  })
}

test "a camp's printed script plays as the camp does" with scenarios {
  with_tool(() => {
    played = run_command("camp --seed 5 --weeks 2")
    expect played.exit_code == 0 and played.stdout.contains("kibet, week of 2027-01-11")
    expect run_command("play -", input: run_command("camp --seed 5 --weeks 2 --script").stdout)
      == played
    expect run_command("camp --seed 6 --weeks 2") != played
    for wrong in ["--runners 0", "--weeks 0", "--noise 101"] {
      expect run_command("camp {wrong}").exit_code == 2
    }
  })
}

test "a bad script plays nothing" with scenarios {
  with_tool(() => {
    expect run_command("play -", input: "tablet t\nshow t\nshow x")
      == CommandResult { exit_code: 1, stderr: "onerun: line 3: there's no device named x\n" }

    scenarios.write_file("binary", [u8(0xff)])
    expect run_command("play binary")
      == CommandResult { exit_code: 1, stderr: "onerun: the script isn't UTF-8\n" }
    expect run_command("play nowhere.txt")
      == CommandResult { exit_code: 2, stderr: "onerun: \"nowhere.txt\": no such file or folder\n" }
  })
}

test "an undo on another runner's device is a mistake in the script" with scenarios {
  input = """
    watch w amina
    watch k kibet
    day 2027-01-05
    record w 06:00-07:00 12000
    delete w amina 06:05
    undo k amina w 1
    """
  with_tool(() => {
    expect run_command("play -", input: input)
      == CommandResult { exit_code: 1, stderr: "onerun: line 6: k isn't amina's\n" }
  })
}

test "a damaged script is refused or played, and never panics" (position: u16, new_byte: u8?) {
  var input = copy tuesday
  at = Int(position) % input.size
  if new_byte is some(byte) { input[at] = byte } else { input.truncate(at) }
  _ = camp.play(script.parse(input.utf8_lossy()) catch _ { return })
}
