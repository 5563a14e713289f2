// Plays a script on simulated devices.
import ./messages
import ./node { Node }
import ./radio { Radio }
import ./report
import ./script { Script, Step }

type Camp { nodes: List<Node>, runners: List<Text>, radio: Radio = Radio(), out: List<Text> = [] }

// Returns the lines to print: what went wrong or was corrected on the way, and then the training
// that the devices agree on once they've all met.
pub fn play(given: Script) -> List<Text> {
  nodes = given.devices.map(device => Node(device.name, device.role))
  var camp = Camp { nodes, runners: given.runners }
  for step in given.steps { camp.take_step(step) }
  camp.settle()
  camp.out
}

fn Camp.take_step(edit self, step: Step) {
  match step {
    :noise(percent, seed) => @radio = Radio(percent, seed)
    :record(device, legs) => @nodes[device].record(legs)
    :add(device, runner, run) => {
      @nodes[device].add(runner, run)
      @tell(device, messages.added(runner, run))
    }
    :sync(first, second, drop_after) => @sync(first, second, drop_after)
    :crash(device) => {
      lost = @nodes[device].restart()
      @tell(device, messages.crashed(lost))
    }
    :delete(device, runner, target) => {
      span = @nodes[device].delete(runner, target) catch refusal {
        return @tell(device, messages.refused(runner, target, refusal))
      }

      @tell(device, messages.deleted(runner, span))
    }
    :correct(device, runner, target, correction) => {
      span = @nodes[device].correct(runner, target, correction) catch refusal {
        return @tell(device, messages.refused(runner, target, refusal))
      }

      @tell(device, messages.corrected(runner, span, correction))
    }
    :undo(device, runner, author, number) => {
      @nodes[device].undo(runner, author, number) catch refusal {
        return @tell(device, messages.refused_undo(runner, author, number, refusal))
      }

      @tell(device, messages.undid(runner, author, number))
    }
    :show(device) => {
      @section("{@nodes[device].name} shows")
      for runner in @runners.filter(each => @nodes[device].role.follows(each)) {
        @out.append(report.lines(runner, @nodes[device].timeline(runner)))
      }

      @out.push("")
    }
    :changes(device, runner) => {
      @section("{@nodes[device].name} lists {runner}'s changes")
      @out.append(report.change_lines(@nodes[device].changes(runner)))
      @out.push("")
    }
  }
}

fn Camp.tell(edit self, device: Size, message: Str) { @out.push("{@nodes[device].name} {message}") }

fn Camp.section(edit self, title: Str) {
  if @out.last() is some(line) and not line.is_empty() { @out.push("") }
  @out.push("== {title} ==")
}

fn Camp.sync(edit self, first: Size, second: Size, drop_after: Size?) {
  in_common = @runners.filter(runner => {
    @nodes[first].role.follows(runner) and @nodes[second].role.follows(runner)
  })

  outcome = @nodes.edit_two(first, second, (a, b) => {
    @radio.contact(edit a, edit b, in_common, drop_after)
  })

  if not outcome.is_complete {
    @tell(first, messages.lost_contact(@nodes[second].name, outcome.carried))
  }
}

// Lets each runner's devices meet with no faults, and checks that they then agree.
fn Camp.settle(edit self) {
  @section("After all devices have met, they agree")
  var quiet = Radio()
  for runner in @runners {
    holders = List.filled_by(@nodes.size, at => at).filter(at => @nodes[at].role.follows(runner))
    (hub, others) = (holders[0], holders[1..])

    // The first round brings everything to the hub, and the second takes it back out.
    for _ in 0..2 {
      for other in others {
        _ = @nodes.edit_two(hub, other, (a, b) => quiet.contact(edit a, edit b, [copy runner]))
      }
    }

    agreed = @nodes[hub].timeline(runner)
    if others.any(other => @nodes[other].timeline(runner) != agreed) {
      panic("devices that have met hold the same entries")
    }

    @out.append(report.lines(runner, agreed))
  }
}
