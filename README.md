# One Run on Three Devices

Watches, phones and a coach's tablet merge overlapping recordings into single runs, choosing a source
for each stretch and keeping corrections through regrouping. `onerun` plays those devices on a
simulated network, and prints weekly distances and the source behind every stretch.

    stet build -o tmp/onerun
    tmp/onerun play examples/tuesday.txt          # one morning, told by hand
    tmp/onerun camp --runners 3 --weeks 2         # a made-up camp, with drops and crashes
    tmp/onerun camp --seed 7 --script | tmp/onerun play -

A play ends with all the devices meeting, and prints what they agree on:

    amina, week of 2027-01-04: 17,744 m
      2027-01-05 05:59:40-07:10:15  17,744 m  Warm-up + Tempo
                 05:59:40-06:00:00      77 m  phone
                 06:00:00-06:20:00   4,000 m  watch
                 06:20:00-06:35:00   3,506 m  phone
                 06:35:00-06:50:00   4,500 m  entered by hand on coach
                 06:50:00-06:53:00     702 m  phone
                 06:53:00-07:10:00   4,900 m  watch
                 07:10:00-07:10:15      59 m  phone

It exits with 1 for a mistake in a script, and with 2 for a wrong option or a file it can't read.
Output that can't be written gives 101, and a camp that doesn't fit in memory 102.

## Scripts
Lines are played from the top. A time is HH:MM or HH:MM:SS, and 24:20 is 00:20 on the next day. A
comment is a line that begins with `#`, or whatever follows a `#` that stands alone.

| Line | What happens |
|-|-|
| `watch NAME RUNNER`, `phone NAME RUNNER` | Declares a device that holds one runner's training |
| `tablet NAME` | Declares one that holds everyone's |
| `day YYYY-MM-DD` | The times below are on this day |
| `record DEVICE FROM-TO METERS...` | Makes one recording, which is paused between its legs |
| `add DEVICE RUNNER FROM-TO METERS` | Adds a run by hand, with no recording |
| `sync A B` | They exchange what they lack, as entries: five-minute pieces, changes and undos |
| `sync A B drop N` | The contact is dropped if another entry, even a repeat, follows the first N, and those aren't saved yet |
| `noise PERCENT seed N` | From here on, messages are lost, repeated and reordered |
| `crash DEVICE` | It restarts, without what it hadn't saved |
| `delete DEVICE RUNNER WHEN` | Deletes the run that the device shows at a TIME, or trims a part (FROM-TO) from one |
| `name DEVICE RUNNER TIME WORD...` | Names a run |
| `prefer DEVICE RUNNER WHEN SOURCE` | Uses the device SOURCE for a run (a TIME) or a part of one (FROM-TO) |
| `distance DEVICE RUNNER WHEN METERS` | Enters the distance of a run, or of a part, by hand |
| `undo DEVICE RUNNER AUTHOR N` | Takes back the Nth change that the device AUTHOR made about that runner |
| `show DEVICE` | Prints what that device shows now |
| `changes DEVICE RUNNER` | Lists the changes that it holds, each with its author and number |

## Runs without a watch
`add coach amina 16:00-16:40 8000` adds a run on a tablet, or on any of that runner's devices:

    2027-01-05 16:00:00-16:40:00   8,000 m
               16:00:00-16:40:00   8,000 m  added by hand on coach

Its meters are spread evenly over its seconds, and it joins any run that it touches. It can be named,
given another distance, trimmed and deleted, as a recorded run can. It's one entry however long it is.

**Fewer meters may count than were added,** though the line that's printed gives them all.
- A second that a watch or a phone recorded counts from that recording, and not from the added run.
- Where two added runs overlap, the later one counts. If the second device hadn't heard of the first
  add, either may win.
- A deletion that the adding device didn't hold yet takes its seconds, even if it was made first.
- A distance that it didn't hold replaces its meters. One that it held applies only where a recording or
  a later added run beats this one.

To replace a bad recording or a wrong add, `delete` it and then `add` the run on the same device.

## Changes and undos
A *change* is an added run, a deletion, a name, a preference or a distance. Each device numbers its own
changes about each runner from 1, so Amina's `coach 2` means the same everywhere. After
`undo p amina coach 2`, `changes p amina` lists them by start, then author, then number:

    == p lists amina's changes ==
      2027-01-05 06:00:00-07:00:00  coach 1: named "Long run"
      2027-01-05 06:00:00-07:00:00  coach 2: deleted  (undone on p)
      2027-01-05 16:00:00-16:40:00  coach 3: added 8,000 m

Runs are then worked out without that change, so what it hid or overrode comes back. Other changes
stand, and a run that two devices deleted needs two undos. An undo can't be undone: make the change
again. A device refuses to undo a change that it doesn't hold, or that it knows is already undone.

A trim is a deletion like any other. So it can suppress a recording of which it would leave two minutes
or less at each end, and it takes its seconds' share of a distance that was entered by hand.

Each part that a trim leaves keeps those of the run's names that were given over some of its time, or
all of them if none was. **A trim passes on only what its device knew.** A name that it hadn't heard of
stays just on the parts that it was given over. A part that lies wholly outside the run that it showed
gets only the names given over that part. Either can leave a part with no name, or with one that lost
elsewhere, so name that part again.

## Runs that are still arriving
After a dropped contact, a device may hold only the first pieces of a recording, but each says when the
recording ends. If the missing part overlaps or touches a run, and sticks out of it by more than two
minutes at either end, the run's first line ends with `(still arriving)`. That device then refuses
`delete`, `distance` and `prefer` with a single TIME, and the play goes on:

    coach changed nothing: amina's 2027-01-05 06:00:00-06:15:00 is still arriving

`name` still works, and so do those three with FROM-TO.

**A corrected run can still grow,** and more of a deleted one can turn up. New seconds add to a distance
that was entered by hand.
- A device can't know of a recording of which it has no piece.
- Two minutes or less aren't waited for, even if they'll join the run to another.
- Nor is a missing part that stops short of the run, though a pause between the run and deleted time can
  still join the two.

## How it works
Devices only ever add entries and pass them on (src/node.stet). Runs and totals are worked out afresh
from those (src/timeline.stet, runs.stet and weeks.stet), and a correction is tied to a stretch of
time, so regrouping has nothing to lose. An undo is one more entry, which names the one that it takes
back. NOTES.md has the rules, and the choices that the spec left open.

An added run says which entries its device held, and a trim which names were on its run. To make a
change, a device merges only the entries near that run (src/calendar.stet).

A year of 30 runners, with two runs a day and every run corrected, plays in a second or two. A year's
`camp` for them takes 10 to 20 seconds. That grows with the square of the weeks, and nearly so with the
runners, since each crash rereads a device's disk.

## What's proved
These words are used below.
- A *recording* is a watch's or a phone's, or an added run. A *stretch* is some seconds from one source.
- A deletion *suppresses* a recording if it covers at least half of its recorded seconds, and leaves
  two minutes or less at each end. Deletions that overlap or touch count as one.
- For an added run, "deleted" and "suppressed" leave out the deletions that its device held.
- A second *belongs* to a recording that isn't suppressed if it's undeleted, and was recorded or is in a
  pause that no deletion cuts off from every recorded second.
- A change is *later* than those that its device held when it was made. **That isn't the order of the
  script:** of two changes made before their devices met, the one made first may win (see NOTES.md).

**Of which seconds count,** whatever entries a device holds. The claims use the rules in src/rules.stet,
which shares no code with the merge.
- An undo takes back its one change and no other, and the rules below then leave that change out. Having
  been made, it can still decide which of two other changes is the later, and what a later trim passed on.
- No second counts from two sources. A deletion's second counts only if it belongs to a run that was
  added by a device that held that deletion.
- Every stretch is an undeleted part of a recording, or part of a distance entered by hand, and has that
  source. A distance counts only in seconds that belong to a recording.
- A suppressed recording goes whole, and no correction brings it back. Every other recorded second
  counts unless it's deleted. A recording that no deletion overlaps loses none, however near one is.
- Each second goes to the source that the latest correction asks for, passing over any whose source
  lacks that second. With no such correction, a watch beats a phone, both beat an added run, a later
  added run beats an earlier, and then the device whose name sorts first wins. The choice between
  overlapping pieces that one device recorded is only tested.
- Where an added run is the best-ranked source, the distances that its device held are passed over too.
- If its device held every deletion that overlaps an added run, all its seconds count, from it or from a
  better source.
- An added run never takes a second from a watch's or a phone's recording that isn't suppressed.

**Of runs and meters.**
- Each stretch is in exactly one run, and no two runs overlap. Two seconds that count are in one run just
  when every second between them belongs to a recording.
- Every run has an undeleted second that was recorded or added.
- A name is *on* a run if it was given over some of it, or a trim passes it there. A run shows only names
  that are on it and that no later one on it overlaps, and shows each of those that was given over it.
  Which names a trim passes on, which of those show, and their order are only tested.
- Splitting a leg into pieces, or cutting a piece in two, loses or gains no meter, and each part is
  within a meter of its even share.
- The weeks add up to the stretches. That each stretch and each run has the right meters, and which week
  a second falls in, are only tested.

**Of runs that are still arriving.**
- Each piece that a device records says when the recording's last leg ends.
- A device takes a run to be still arriving just when the rule under "Runs that are still arriving" says
  so, even if the missing part is deleted or its recording is suppressed.
- No run waits for more of an added run.
- No run is still arriving on a device that has the last piece of each recording that it knows of. That
  it has those once all devices have met is only tested.

**Of a device,** whatever it receives and whenever it restarts, except in the middle of an action.
- Two devices that hold the same entries about a runner work out the same stretches and corrections.
- It never has two entries about a runner with one author and number, and takes nothing off its disk.
  Its own entries go straight there, so a crash can't lose one or make it reuse a number.
- Recording saves every second of each leg, as one recording, and nothing else.
- Adding a run writes one entry, with that run's span and meters and just which entries the device held.
  It's saved as later than all the added runs that the device held, undone or not.
- A deletion or a correction is refused in just two cases. Either the device shows no run at that TIME,
  or over all of that FROM-TO. Or it's a `delete`, `distance` or `prefer` with a single TIME, and the run
  is still arriving. A refusal changes and saves nothing, and the reason that it gives is only tested.
- Otherwise it's saved for that whole run, or for that FROM-TO. A correction is saved as later than all
  those that the device held, undone or not.
- It lists just the changes that it holds, each with its number and who undid it (the first by name, if
  several did). The list's order, and that no line is repeated, are only tested.
- A number means the same change on two devices, if one holds all that the other has from that author.
- An undo is refused just when the device doesn't list that change, or lists it as undone, and then
  nothing changes. Otherwise the device saves one new entry, which undoes that change.
- A save keeps all that it holds, and a restart brings back just what was saved, for every runner.
- It opens a contact with a true count of what it holds, and answers with an entry that the asker lacks
  whenever it has one. It takes an entry just when that's the next that it needs from another device,
  about a runner whose training it holds.

The proofs are about calls that return, so they don't rule out a panic. They stop at one device's
actions, and don't cover the radio, the playing of a script or what's printed.

## What's only tested
- That devices end up with the same entries, whatever is lost, repeated, late or crashed. That's tried
  with up to five devices and two runners, and their agreement is checked at the end of every play.
- That what a device holds of another's entries is what that one wrote, so that they number changes alike.
- The order of names and each week's total, against a model that goes second by second.
- The names of a trimmed run's parts, in drawn histories: just after a trim, after naming one part, and
  after undoing a name.
- That a season in which every run is changed plays in seconds, for each kind of change and for undos.
- Contacts on the radio, reading scripts, and the printed report.

The simulated disk saves whole entries or none, and devices are trusted not to lie.
