// The rules that every device follows. A node uses no ports: whoever runs it carries its messages,
// and says when it loses power.
part promises/node, proofs/node

import ./arriving
import ./calendar
import ./entries { Correction, Counts, Entry, EntryId, Fact, Sensor, Trim, have_distinct_ids }
import ./ledger { Ledger, Listed, Stamps }
import ./naming
import ./pieces { Piece }
import ./rules
import ./runs { Run }
import ./spans { Second, Span }
import ./timeline { Timeline }

// A watch or a phone holds only its own runner's training, and a tablet holds everyone's.
pub type Role = watch(runner: Text) | phone(runner: Text) | tablet

pub fn Role.follows(self, runner: Str) -> Bool {
  match self {
    :watch(owner) | :phone(owner) => owner == runner
    :tablet => true
  }
}

// Each side of a contact pulls what it lacks, one entry at a time. Nothing is remembered about the
// other side, so any message may be lost, repeated or late, and a new contact resumes where the
// last one stopped.
pub type Message =
  | want(runner: Text, Counts)
  | entry(runner: Text, Entry)
  | nothing_more(runner: Text)

// What's deleted or corrected: the whole run that's going on at some second, or a part of one.
pub type Target = run_at(Second) | part(Span)

fn Target.start(self) -> Second {
  match self {
    :run_at(second) => second
    :part(span) => span.start
  }
}

pub type Refusal =
  // The device doesn't show such a run, perhaps because it hasn't arrived yet.
  | no_such_run
  // It shows only a part of the run, and can't tell whether that part or all of it was meant.
  | still_arriving(shown: Span)

pub type UndoRefusal = not_held | already_undone

data Filed { runner: Text, entry: Entry }

spec fn is_indexed(ledgers: Map<Text, Ledger>, filed: Filed) -> Bool {
  ledgers.get(filed.runner) is some(held) and held.holds(filed.entry)
}

spec fn indexed_count(ledgers: Map<Text, Ledger>, runner: Str, author: Str) -> Int {
  if ledgers.get(runner) is some(held) { held.count(author) } else { 0 }
}

spec fn logged_count(log: [Filed], runner: Str, author: Str) -> Int {
  log.count(filed => filed.runner == runner and filed.entry.author == author)
}

// The ledgers hold just what the log does.
spec fn indexes(ledgers: Map<Text, Ledger>, log: [Filed]) -> Bool {
  (every filed: Filed { is_indexed(ledgers, filed) == log.has(filed) }) and every runner: Text {
    every author: Text {
      indexed_count(ledgers, runner, author) == logged_count(log, runner, author)
    }
  }
}

// Each author's entries about a runner come as 0, 1, 2 and so on, with no position skipped or
// reused.
spec fn is_in_turn(log: [Filed]) -> Bool {
  every at, filed in log {
    filed.entry.position == logged_count(log[..at], filed.runner, filed.entry.author)
  }
}

pub type Node {
  pub readonly name: Text,
  pub readonly role: Role,
  disk: List<Filed>,  // This is all that survives a crash.
  unsaved: List<Filed>,
  ledgers: Map<Text, Ledger>,  // One for each runner.
}
  claim indexes(@ledgers, @disk + @unsaved), is_in_turn(@disk + @unsaved)
  // A node's own entries are on disk before anyone can ask for them. If a crash lost one, the node
  // would give its position to another entry, and devices would disagree for good.
  claim every filed in @unsaved { filed.entry.author != @name }
  claim every method { (old @disk).is_prefix_of(@disk) }

pub fn Node.new(name: Str, role: Role) -> Node {
  Node { name, role, disk: [], unsaved: [], ledgers: Map() }
}

pub spec fn Node.holds(self, runner: Str, entry: Entry) -> Bool {
  is_indexed(@ledgers, Filed { runner, entry })
}

pub spec fn Node.has_saved(self, runner: Str, entry: Entry) -> Bool {
  @disk.has(Filed { runner, entry })
}

spec fn Node.just_saved(self, runner: Str, fact: Fact) -> Bool {
  @disk.last() is some(filed)
    and filed.runner == runner
    and filed.entry.author == @name
    and filed.entry.fact == fact
}

pub fn Node.entries(self, runner: Str) -> List<Entry> {
  claim every entry: Entry { result.has(entry) == @holds(runner, entry) }
  claim have_distinct_ids(result)

  if @ledgers.get(runner) is some(held) { held.entries() } else { [] }
}

pub fn Node.timeline(self, runner: Str) -> Timeline { timeline.merge(@entries(runner)) }

pub spec fn Node.lists(self, runner: Str, listed: Listed) -> Bool {
  @ledgers.get(runner) is some(held) and held.lists(listed)
}

pub fn Node.changes(self, runner: Str) -> List<Listed> {
  claim every listed: Listed { result.has(listed) == @lists(runner, listed) }

  if @ledgers.get(runner) is some(held) { held.changes() } else { [] }
}

spec fn records(filed: Filed, name: Str, role: Role, leg: Piece, second: Int) -> Bool {
  filed.entry.author == name
    and filed.entry.fact is :recorded(sensor, _, piece, _)
    and (sensor, role) is (:watch, :watch(owner)) | (:phone, :phone(owner))
    and filed.runner == owner
    and piece.span.covers(second)
    and leg.span.contains(piece.span)
    and piece.meters == leg.meters_in(piece.span)
}

spec fn Node.has_recorded(self, leg: Piece, up_to: Int) -> Bool {
  every second in leg.span.start..up_to {
    any filed in @disk { records(filed, @name, @role, leg, second) }
  }
}

spec fn is_cut_from_legs(filed: Filed, recording: Int, legs: [Piece]) -> Bool {
  filed.entry.fact is :recorded(_, first, piece, _) and first == recording and any leg in legs {
    leg.span.contains(piece.span) and piece.meters == leg.meters_in(piece.span)
  }
}

spec fn is_last_end(second: Int, legs: [Piece]) -> Bool {
  (any leg in legs { leg.span.end == second }) and every leg in legs { leg.span.end <= second }
}

// Makes one recording. The time between its legs is paused.
pub fn Node.record(edit self, legs: [Piece]) {
  // Every second of every leg is saved, with its share of the meters.
  claim every leg in legs { @has_recorded(leg, leg.span.end) }

  // Nothing else is written, and it's all one recording, under the first position that was unused.
  claim every filed in @disk + @unsaved {
    (old @disk + old @unsaved).has(filed)
      or is_cut_from_legs(filed, indexed_count(old @ledgers, filed.runner, @name), legs)
  }

  // Each of its pieces says when the last leg ends.
  claim every filed in @disk + @unsaved {
    (old @disk + old @unsaved).has(filed)
      or (filed.entry.fact is :recorded(_, _, _, told) and is_last_end(told, legs))
  }

  (sensor, runner) = match @role {
    :watch(owner) => (Sensor.watch, copy owner)
    :phone(owner) => (Sensor.phone, copy owner)
    :tablet => panic("a tablet has nothing to record with")
  }

  recording = @next_position(runner)
  ends_at = legs.map(leg => leg.span.end).max() else return
  prove is_last_end(ends_at, legs)
  for leg in legs {
    parts = leg.split()
    for at, piece in parts {
      invariant at == 0 or @has_recorded(leg, parts[at - 1].span.end)

      @write(runner, :recorded(sensor, recording, piece, ends_at))
    }
  }
}

// Adds a run that nothing recorded.
pub fn Node.add(edit self, runner: Str, run: Piece) {
  require @role.follows(runner)

  // It saves one entry, which is later than every added run that this device held, undone or not.
  claim @disk.size == old @disk.size + old @unsaved.size + 1
  claim any stamp: Size {
    any counts: Counts {
      @just_saved(runner, :added(stamp, run, counts))
        and (old self).holds_just(runner, counts)
        and every entry: Entry {
          if (old self).holds(runner, entry) and entry.fact is :added(other, _, _) { other < stamp }
        }
    }
  }

  stamp = @stamps(runner).added + 1
  @write(runner, :added(stamp, run, @counts(runner)))
}

fn Node.counts(self, runner: Str) -> Counts {
  claim @holds_just(runner, result)

  @ledgers.get(runner)?.counts() else Counts {}
}

spec fn Node.holds_just(self, runner: Str, counts: Counts) -> Bool {
  every author: Text {
    rules.count_in(counts, author) == indexed_count(@ledgers, runner, author)
  }
}

fn Node.stamps(self, runner: Str) -> Stamps {
  claim every entry: Entry {
    if @holds(runner, entry) { result.reach(entry.fact) }
  }

  @ledgers.get(runner)?.stamps else Stamps {}
}

// The target is this run, or lies within it.
spec fn is_aimed_at(target: Target, run: Span) -> Bool {
  match target {
    :run_at(second) => run.start <= second < run.end
    :part(span) => run.start <= span.start and span.end <= run.end
  }
}

// The target is in a run that's shown. If it's that whole run and the change `waits`, the run has
// arrived.
spec fn is_allowed(target: Target, shown: [Run], waits: Bool) -> Bool {
  any run in shown {
    is_aimed_at(target, run.span) and not (waits and run.is_arriving and target is :run_at(_))
  }
}

// It's the whole run that's shown at the target's second, or just the target's part.
spec fn is_span_of(target: Target, shown: [Run], span: Span) -> Bool {
  match target {
    :run_at(at) => span.covers(at) and any run in shown { run.span == span }
    :part(part) => span == part
  }
}

// Deletes a run as this device shows it, or a part of one, and returns the span that it deleted.
pub fn Node.delete(edit self, runner: Str, target: Target) -> Span {
  claim succeeds == is_allowed(target, runs.group((old self).timeline(runner)), waits: true)
  claim if succeeds {
    is_span_of(target, runs.group((old self).timeline(runner)), result)
  }

  claim if succeeds {
    any trim: Frozen<Trim>? { @just_saved(runner, :deleted(result, trim)) }
  }

  claim if fails { identical(self, old self) }

  aim = @aim(runner, target, waits: true)
  trim = naming.trim_of(aim.run, aim.span, aim.nearby, @counts(runner))
  @write(runner, :deleted(aim.span, trim))
  aim.span
}

// Returns the span that the correction is tied to.
pub fn Node.correct(edit self, runner: Str, target: Target, correction: Correction) -> Span {
  claim succeeds == is_allowed(
    target,
    runs.group((old self).timeline(runner)),
    waits: correction is not :name(_),
  )
  claim if succeeds {
    is_span_of(target, runs.group((old self).timeline(runner)), result)
  }

  // It's saved, and is later than every correction that this device held, undone or not.
  claim if succeeds {
    any stamp: Int {
      @just_saved(runner, :corrected(stamp, result, correction)) and every entry: Entry {
        if (old self).holds(runner, entry) and entry.fact is :corrected(other, _, _) {
          other < stamp
        }
      }
    }
  }

  claim if fails { identical(self, old self) }

  // A name passes to the rest of its run, so it needn't wait.
  span = @aim(runner, target, waits: correction is not :name(_)).span
  stamp = @stamps(runner).corrected + 1
  @write(runner, :corrected(stamp, span, correction))
  span
}

// The span to delete or correct, the run that it's in, and the merge of the entries near that run.
data Aim { span: Span, run: Span, nearby: Timeline }

// A change that `waits` is refused for the whole of a run that's still arriving.
fn Node.aim(self, runner: Str, target: Target, waits: Bool) -> Aim {
  nearby = timeline.merge(@entries_near(runner, target.start()))
  run = locate(nearby, target)
  span = match target {
    :run_at(_) if waits and run.is_arriving => fail Refusal.still_arriving(run.span)
    :run_at(_) => run.span
    :part(part) => part
  }

  Aim { span, run: run.span, nearby }
}

// Enough of the runner's entries to show the run at this second as all of them do.
fn Node.entries_near(self, runner: Str, second: Second) -> List<Entry> {
  claim every held: List<Entry> {
    if have_distinct_ids(held)
        and (every entry: Entry { held.has(entry) == @holds(runner, entry) }) {
      calendar.agree_at(held, result, second)
    }
  } by {
    if @ledgers.get(runner) is some(whole) { ledger.near_is_enough(whole, held, result, second) }
  }

  @ledgers.get(runner)?.near(second) else []
}

fn locate(merged: Timeline, target: Target) -> Run {
  claim every held: List<Entry> {
    if timeline.is_outline_of(held, merged) {
      if succeeds {
        is_aimed_at(target, result.span)
          and rules.is_run(rules.standing(held), result.span)
          and result.is_arriving == rules.is_still_arriving(held, result.span)
      } else {
        every run: Span {
          not (is_aimed_at(target, run) and rules.is_run(rules.standing(held), run))
        }
      }
    }
  }

  for run in runs.unnamed(merged) {
    match target {
      :run_at(second) => if run.span.covers(second) { return run }
      :part(span) => if run.span.contains(span) { return run }
    }
  }

  fail Refusal.no_such_run
}

spec fn Node.lists_as(self, runner: Str, listed: Listed, author: Str, number: Int) -> Bool {
  @lists(runner, listed) and listed.entry.author == author and listed.number == number
}

// Takes back the change that `changes` lists with this author and number.
pub fn Node.undo(edit self, runner: Str, author: Str, number: Int) {
  claim succeeds == any change: Listed {
    (old self).lists_as(runner, change, author, number) and change.undone_by is none
  }

  // It saves one entry, which is an undo of that change.
  claim if succeeds {
    @disk.size == old @disk.size + old @unsaved.size + 1 and every change: Listed {
      if (old self).lists_as(runner, change, author, number) {
        @just_saved(runner, :undone(EntryId { author, position: change.entry.position }))
      }
    }
  }

  claim if fails { identical(self, old self) }

  held = @ledgers.get(runner) else fail UndoRefusal.not_held
  id = held.find_change(author, number) else fail UndoRefusal.not_held
  proof ledger.numbered_change_is_listed(held, id, number)
  if held.is_undone(id) { fail UndoRefusal.already_undone }
  @write(runner, :undone(id))
}

fn Node.next_position(self, runner: Str) -> Size {
  if @ledgers.get(runner) is some(held) { held.count(@name) } else { 0 }
}

// Saves all that the node has received too, since a correction may depend on it.
fn Node.write(edit self, runner: Str, fact: Fact) {
  claim @just_saved(runner, fact), @unsaved.is_empty()
  claim @disk[..@disk.size - 1] == old @disk + old @unsaved

  @save()
  filed = Filed { runner, entry: Entry { author: @name, position: @next_position(runner), fact } }
  _ = index(edit @ledgers, filed, proof_only(@disk))
  @disk.push(filed)
}

// Takes an entry if it's the next for `log`, which is what the ledgers hold so far.
fn index(edit ledgers: Map<Text, Ledger>, filed: Filed, log: ProofOnly<List<Filed>>) -> Bool {
  proved require indexes(ledgers, log)
  claim result == (filed.entry.position == logged_count(log, filed.runner, filed.entry.author))
  claim if result { indexes(ledgers, log + [filed]) } else { indexes(ledgers, log) }
  claim if result and is_in_turn(log) { is_in_turn(log + [filed]) }

  ledgers.get_or_insert_by(filed.runner, () => Ledger()).accept(filed.entry)
}

// The message that opens a contact, or reopens one that has gone quiet.
pub fn Node.ask(self, runner: Str) -> Message {
  claim result is :want(whose, counts) and whose == runner and @holds_just(runner, counts)

  :want(runner, @counts(runner))
}

// The reply is an entry that the asker can take, unless this node has none that the asker lacks.
spec fn Node.answers(self, runner: Str, theirs: Counts, reply: Message?) -> Bool {
  match reply {
    some(:entry(whose, entry)) => whose == runner
      and @holds(runner, entry)
      and entry.position == rules.count_in(theirs, entry.author)
    some(:nothing_more(whose)) => whose == runner and every entry: Entry {
      if @holds(runner, entry) { entry.position < rules.count_in(theirs, entry.author) }
    }
    else => false
  }
}

spec fn Node.is_ready_for(self, runner: Str, entry: Entry) -> Bool {
  entry.author != @name
    and (@role is :tablet or (@role is :watch(owner) | :phone(owner) and owner == runner))
    and entry.position == indexed_count(@ledgers, runner, entry.author)
}

// Handles a message, and returns the reply if there is one.
pub fn Node.receive(edit self, message: Message) -> Message? {
  claim if message is :want(runner, theirs) { @answers(runner, theirs, result) }

  // It takes the next of another's entries about a runner that it follows, and nothing else.
  claim @disk == old @disk
  claim if message is :entry(runner, entry) and (old self).is_ready_for(runner, entry) {
    @unsaved == old @unsaved + [Filed { runner, entry }]
  } else {
    @unsaved == old @unsaved
  }

  match message {
    :want(runner, theirs) => {
      held = @ledgers.get(runner) else return :nothing_more(runner)
      entry = held.next_for(theirs) else return :nothing_more(runner)
      :entry(runner, entry)
    }
    :entry(runner, entry) => {
      if entry.author == @name or not @role.follows(runner) { return none }
      filed = Filed { runner, entry }

      // Only progress is answered, or each repeated message would start an exchange of its own.
      if not index(edit @ledgers, filed, proof_only(@disk + @unsaved)) { return none }
      @unsaved.push(filed)
      @ask(runner)
    }
    :nothing_more(_) => none
  }
}

// Received entries can be fetched again, so they're only saved when a contact ends well.
pub fn Node.save(edit self) {
  claim @disk == old @disk + old @unsaved, @unsaved.is_empty()
  claim every runner: Text {
    every entry: Entry { @has_saved(runner, entry) == (old self).holds(runner, entry) }
  }

  @disk.append(replace(edit @unsaved, []))
}

// Starts again from what's on disk, and returns how many entries were lost.
pub fn Node.restart(edit self) -> Size {
  claim every runner: Text {
    every entry: Entry { @holds(runner, entry) == (old self).has_saved(runner, entry) }
  }

  // Nothing that was recorded, changed or undone on this device is lost.
  claim every runner: Text {
    every entry: Entry {
      if entry.author == @name and (old self).holds(runner, entry) { @holds(runner, entry) }
    }
  }

  lost = @unsaved.size
  @unsaved.clear()
  @ledgers = reread(@disk)
  lost
}

fn reread(disk: [Filed]) -> Map<Text, Ledger> {
  proved require is_in_turn(disk)
  claim indexes(result, disk)

  var ledgers = Map<Text, Ledger>()
  for at, filed in disk { _ = index(edit ledgers, filed, proof_only(disk[..at])) }

  ledgers
}
