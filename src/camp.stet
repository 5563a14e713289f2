// Plays a script on simulated devices.
import ./clock
import ./entries { Correction }
import ./node { Node, Refusal, Target }
import ./radio { Radio }
import ./report
import ./script { Script, Step }

type Camp { nodes: List<Node>, runners: List<Text>, radio: Radio = Radio(), out: List<Text> = [] }

// Returns the lines to print: what went wrong or was corrected on the way, and then the training
// that the devices agree on once they've all met.
pub fn play(given: Script) -> List<Text> {
  nodes = given.devices.map(device => Node(device.name, device.role))
  var camp = Camp { nodes, runners: given.runners }
  for step in given.steps { camp.take_step(step) }
  camp.settle()
  camp.out
}

fn Camp.take_step(edit self, step: Step) {
  match step {
    :noise(percent, seed) => @radio = Radio(percent, seed)
    :record(device, legs) => @nodes[device].record(legs)
    :add(device, runner, run) => {
      @nodes[device].add(runner, run)
      what = "{runner}'s {clock.dated(run.span)}"
      @out.push("{@nodes[device].name} added {run.meters.with_commas()} m for {what}")
    }
    :sync(first, second, drop_after) => @sync(first, second, drop_after)
    :crash(device) => {
      lost = @nodes[device].restart().with_noun("unsaved entry", "unsaved entries")
      @out.push("{@nodes[device].name} crashed, and lost {lost}")
    }
    :delete(device, runner, target) => {
      span = @nodes[device].delete(runner, target) catch refusal {
        return @refuse(device, runner, target, refusal)
      }

      @out.push("{@nodes[device].name} deleted {runner}'s {clock.dated(span)}")
    }
    :correct(device, runner, target, correction) => {
      span = @nodes[device].correct(runner, target, correction) catch refusal {
        return @refuse(device, runner, target, refusal)
      }

      @out.push("{@nodes[device].name} {deed(correction, "{runner}'s {clock.dated(span)}")}")
    }
    :undo(device, runner, author, number) => @undo(device, runner, author, number)
    :show(device) => {
      @section("{@nodes[device].name} shows")
      for runner in @runners.filter(each => @nodes[device].role.follows(each)) {
        @out.append(report.lines(runner, @nodes[device].timeline(runner)))
      }

      @out.push("")
    }
    :changes(device, runner) => {
      @section("{@nodes[device].name} lists {runner}'s changes")
      @out.append(report.change_lines(@nodes[device].changes(runner)))
      @out.push("")
    }
  }
}

fn deed(correction: Correction, what: Str) -> Text {
  match correction {
    :prefer(device) => "preferred {device} for {what}"
    :distance(meters) => "entered {meters.with_commas()} m for {what}"
    :name(name) => "named {what} \"{name}\""
  }
}

fn Camp.refuse(edit self, device: Size, runner: Str, target: Target, refusal: Refusal) {
  reason = match refusal {
    :no_such_run => "it shows no run of {runner}'s {when(target)}"
    :still_arriving(shown) => "{runner}'s {clock.dated(shown)} is still arriving"
  }

  @out.push("{@nodes[device].name} changed nothing: {reason}")
}

fn when(target: Target) -> Text {
  match target {
    :run_at(at) => "at {clock.date(at)} {clock.time_since(clock.midnight_before(at), at)}"
    :part(span) => "over all of {clock.dated(span)}"
  }
}

fn Camp.undo(edit self, device: Size, runner: Str, author: Str, number: Size) {
  change = "{runner}'s change {author} {number}"
  @nodes[device].undo(runner, author, number) catch refusal {
    reason = match refusal {
      :not_held => "it doesn't hold {change}"
      :already_undone => "{change} is already undone"
    }

    return @out.push("{@nodes[device].name} changed nothing: {reason}")
  }

  @out.push("{@nodes[device].name} undid {change}")
}

fn Camp.section(edit self, title: Str) {
  if @out.last() is some(line) and not line.is_empty() { @out.push("") }
  @out.push("== {title} ==")
}

fn Camp.sync(edit self, first: Size, second: Size, drop_after: Size?) {
  in_common = @runners.filter(runner => {
    @nodes[first].role.follows(runner) and @nodes[second].role.follows(runner)
  })

  outcome = @nodes.edit_two(first, second, (a, b) => {
    @radio.contact(edit a, edit b, in_common, drop_after)
  })

  if not outcome.is_complete {
    carried = outcome.carried.with_noun("entry", "entries")
    @out.push("{@nodes[first].name} lost contact with {@nodes[second].name} after {carried}")
  }
}

// Lets each runner's devices meet with no faults, and checks that they then agree.
fn Camp.settle(edit self) {
  @section("After all devices have met, they agree")
  var quiet = Radio()
  for runner in @runners {
    holders = List.filled_by(@nodes.size, at => at).filter(at => @nodes[at].role.follows(runner))
    (hub, others) = (holders[0], holders[1..])

    // The first round brings everything to the hub, and the second takes it back out.
    for _ in 0..2 {
      for other in others {
        _ = @nodes.edit_two(hub, other, (a, b) => quiet.contact(edit a, edit b, [copy runner]))
      }
    }

    agreed = @nodes[hub].timeline(runner)
    if others.any(other => @nodes[other].timeline(runner) != agreed) {
      panic("devices that have met hold the same entries")
    }

    @out.append(report.lines(runner, agreed))
  }
}
