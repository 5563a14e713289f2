// Checks what a runner is promised, all through drawn histories in which three devices record and
// change one crowded hour. These go by what the devices held and showed, and not by the merge's
// rules.
import random
import ./entries { Entry }
import ./ledger { Ledger }
import ./node { Node }
import ./pieces { Piece }
import ./radio { Radio }
import ./runs { Run }
import ./samples { span }
import ./spans { Span }
import ./timeline { Stretch }

// Every time is a multiple of this, so spans often touch, or stick out by under two minutes.
const step = 100
const moves = 40

// An added run, and what its device held at the time.
data Added { device: Text, position: Size, held: List<Entry> }

data History { rng: random.Rng, nodes: List<Node>, added: List<Added> = [], name_count: Int = 0 }

fn History.new(seed: u16) -> History {
  History {
    rng: random.new(seed),
    nodes: [Node("w", :watch("amina")), Node("p", :phone("amina")), Node("coach", :tablet)],
  }
}

fn shown(device: Node) -> List<Run> { runs.group(device.timeline("amina")) }

fn History.leg(edit self, start: Int) -> Piece {
  Piece { span: span(start, start + step * @rng.between(1, 9)), meters: @rng.between(1, 9000) }
}

fn History.any_leg(edit self) -> Piece { @leg(step * @rng.below(30)) }

fn History.part_of(edit self, run: Span) -> Span {
  start = run.start + step * @rng.below(run.seconds() / step)
  span(start, start + step * (1 + @rng.below((run.end - start) / step)))
}

fn History.add(edit self, who: Size, run: Piece) {
  edit device = @nodes[who]
  held = device.entries("amina")
  position = held.count(entry => entry.author == device.name)
  @added.push(Added { device: device.name, position, held })
  device.add("amina", run)
}

fn History.record(edit self, who: Size) {
  var legs: List<Piece> = [@any_leg()]
  if @rng.below(2) == 0 { legs.push(@leg(legs[0].span.end + step * @rng.below(8))) }
  @nodes[who].record(legs)
}

fn History.change(edit self, who: Size) {
  run = @rng.choice(shown(@nodes[who]))?.span else return
  part = @part_of(run)
  @name_count += 1
  edit device = @nodes[who]
  _ = match @rng.below(10) {
    0 => device.delete("amina", :run_at(run.start))
    1..=3 => device.delete("amina", :part(part))
    4 => device.correct("amina", :part(part), :prefer("p"))
    5 => device.correct("amina", :part(part), :distance(5000))
    6 => device.correct("amina", :run_at(run.start), :distance(7000))
    else => device.correct("amina", :run_at(run.start), :name("Run {@name_count}"))
  } catch :still_arriving(_) {
    return
  }
}

fn History.undo(edit self, who: Size) {
  standing = @nodes[who].changes("amina").filter(listed => listed.undone_by is none)
  change = @rng.choice(standing) else return
  @nodes[who].undo("amina", change.entry.author, change.number)
}

fn History.sync(edit self, who: Size) {
  drop_after: Size? = if @rng.below(3) == 0 { @rng.below(5) } else { none }
  var quiet = Radio()
  _ = @nodes.edit_two(who, (who + 1) % 3, (a, b) => {
    quiet.contact(edit a, edit b, ["amina"], drop_after)
  })
}

// Returns the device that moved.
fn History.move(edit self) -> Size {
  who = @rng.below(3)
  match @rng.below(12) {
    0 | 1 => @record(who % 2)
    2 => @add(who, @any_leg())
    3..=5 => @sync(who)
    6 => @undo(who)
    else => @change(who)
  }

  who
}

test "just after I add a run, its device counts every one of its seconds, once" (seed: u16) {
  var history = History(seed)
  for _ in 0..moves {
    who = history.move()
    var device = copy history.nodes[who]
    run = history.any_leg()
    device.add("amina", run)
    around = shown(device).filter(each => each.span.overlaps(run.span))
    expect around.size == 1
    for second in run.span.start..run.span.end by step {
      expect around[0].stretches.count(stretch => stretch.span.covers(second)) == 1
    }
  }
}

test "only a run added by a device that held a deletion can fill its time" (seed: u16) {
  var history = History(seed)
  for _ in 0..moves {
    who = history.move()
    standing = entries.standing(history.nodes[who].entries("amina"))
    for stretch in history.nodes[who].timeline("amina").stretches {
      for deletion in standing {
        :deleted(gone, _) = deletion.fact else continue
        filled = gone.intersection(stretch.span) else continue
        fillers = history.added.filter(add => {
          add.held.has(deletion) and standing.any(entry => {
            (entry.author, entry.position) == (add.device, add.position)
              and entry.fact.changed_span().contains(filled)
          })
        })

        // A distance may stand in for the added run that it corrects.
        source = stretch.source
        expect source.kind is :added(_, _) | :entered
        expect fillers.any(add => {
          not source.is_added() or (add.device, add.position) == (source.device, source.position)
        })
      }
    }
  }
}

test "just after I add a run, nothing but a watch or a phone keeps its meters from counting" (
  seed: u16,
) {
  var history = History(seed)
  for _ in 0..moves {
    who = history.move()
    var device = copy history.nodes[who]
    before = device.timeline("amina").stretches
    uncorrected = device.entries("amina").filter(entry => entry.fact is not :corrected(_, _, _))
    recorded = timeline.merge(uncorrected).stretches.filter(each => not each.source.is_added())
    run = history.any_leg()
    device.add("amina", run)
    after = device.timeline("amina").stretches
    for second in run.span.start..run.span.end by step {
      is_recorded = piece_at(recorded, second) is not none
      expect piece_at(after, second) == if is_recorded { piece_at(before, second) } else { run }
    }
  }
}

fn piece_at(stretches: [Stretch], second: Int) -> Piece? {
  stretches.first_where(stretch => stretch.span.covers(second))?.piece
}

// Whether a deletion takes this second from a recorded piece or an added run.
fn History.is_deleted(self, standing: [Entry], from: Entry, second: Int) -> Bool {
  standing.any(deletion => {
    deletion.fact is :deleted(gone, _) and gone.covers(second) and not @added.any(add => {
      (add.device, add.position) == (from.author, from.position) and add.held.has(deletion)
    })
  })
}

test "every run has an undeleted second that was recorded or added" (seed: u16) {
  var history = History(seed)

  // Drawn moves alone seldom enter a distance over a long pause.
  history.nodes[0].record([history.leg(0), history.leg(2500)])
  _ = history.nodes[0].correct("amina", :run_at(0), :distance(9000))
  for _ in 0..moves {
    who = history.move()
    standing = entries.standing(history.nodes[who].entries("amina"))
    for run in shown(history.nodes[who]) {
      var left = 0
      for entry in standing {
        :recorded(_, _, piece, _) | :added(_, piece, _) = entry.fact else continue
        both = piece.span.intersection(run.span) else continue
        for second in both.start..both.end by step {
          if not history.is_deleted(standing, entry, second) { left += 1 }
        }
      }

      expect left > 0
    }
  }
}

// No two names in a history are the same.
fn was_given_over(device: Node, name: Text, part: Span) -> Bool {
  device.entries("amina").any(entry => {
    entry.fact is :corrected(_, given, what) and what == :name(name) and given.overlaps(part)
  })
}

test "just after a trim, each part has the run's names that were given over it, or else all" (
  seed: u16,
) {
  var history = History(seed)
  for _ in 0..moves {
    who = history.move()
    for run in shown(history.nodes[who]) {
      var device = copy history.nodes[who]
      _ = device.delete("amina", :part(history.part_of(run.span)))
      for part in shown(device).filter(each => each.span.overlaps(run.span)) {
        own = run.names.filter(name => was_given_over(device, name, part.span))
        expect part.names == if own.is_empty() { run.names } else { own }
      }
    }
  }
}

test "naming a run gives it just that name, and leaves every other run alone" (seed: u16) {
  var history = History(seed)
  for _ in 0..moves {
    who = history.move()
    var device = copy history.nodes[who]
    before = shown(device)
    named = history.rng.choice(before)?.span else continue
    _ = device.correct("amina", :run_at(named.start), :name("New"))
    expect shown(device)
      == before.map(run => if run.span == named { Run { ..run, names: ["New"] } } else { run })
  }
}

test "a name that's undone after some trims has no more effect than one undone before them" (
  seed: u16,
) {
  var history = History(seed)
  for _ in 0..moves {
    who = history.move()
    var early = copy history.nodes[who], late = copy history.nodes[who]
    names = early.changes("amina").filter(listed => {
      listed.undone_by is none and listed.entry.fact is :corrected(_, _, :name(_))
    })

    name = history.rng.choice(names) else continue
    early.undo("amina", name.entry.author, name.number)
    for _ in 0..3 {
      run = history.rng.choice(shown(early))?.span else break
      part = history.part_of(run)
      _ = (early.delete("amina", :part(part)), late.delete("amina", :part(part)))
    }

    late.undo("amina", name.entry.author, name.number)
    expect shown(late) == shown(early)
  }
}

test "the entries near a run show it just as all of them do" (seed: u16) {
  var history = History(seed)
  for _ in 0..moves {
    who = history.move()

    // A dropped contact can leave a device with any number of each author's entries.
    var held = Ledger()
    for entry in history.nodes[who].entries("amina") {
      if history.rng.below(10) > 0 { _ = held.accept(entry) }
    }

    all = runs.group(timeline.merge(held.entries()))
    for second in 0..50 * step by 3 * step {
      near = runs.group(timeline.merge(held.near(second)))
      expect near.first_where(run => run.span.covers(second))
        == all.first_where(run => run.span.covers(second))
    }
  }
}
