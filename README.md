# One Run on Three Devices

Runners at a training camp often record one session on both a watch and a phone, sometimes with pauses
or a flat battery. Their devices and the coach's tablet have to merge those recordings into single runs,
count no second twice and agree on the totals, though contacts drop and devices crash.

`onerun` plays such devices on a simulated network. You give it a script of what happens, and it prints
each runner's weekly distance and the source behind every stretch of every run.

## A first play
Build the program with `stet build -o tmp/onerun`. In this script Amina's watch goes flat halfway through
a run, and her phone has all of it:

```sh
tmp/onerun play - <<'END'
watch w amina
phone p amina
tablet coach
day 2027-01-05
record w 06:00-06:30 6000
record p 06:00-07:00 12400
sync p coach
name coach amina 06:10 Tempo
END
```
```text
coach named amina's 2027-01-05 06:00:00-07:00:00 "Tempo"

== After all devices have met, they agree ==
amina, week of 2027-01-04: 12,200 m
  2027-01-05 06:00:00-07:00:00  12,200 m  Tempo
             06:00:00-06:30:00   6,000 m  w
             06:30:00-07:00:00   6,200 m  p
```

Every play ends with all the devices meeting, and prints what they then agree on. In place of `-` you can
name a file, as in `tmp/onerun play examples/tuesday.txt`, which has dropped contacts and a crash.

`tmp/onerun camp` makes up the script of a whole camp, with drops and crashes, and plays it.

| Option | What it does | Default |
|-|-|-|
| `--runners N` | Sets how many runners there are, from 1 up | 2 |
| `--weeks N` | Sets how long they train, from 1 to 416000 | 1 |
| `--noise N` | Sets the percentage of messages that are lost, repeated or out of turn | 10 |
| `--seed N` | Chooses the camp, so the same seed gives the same one | 1 |
| `--script` | Prints the script, and doesn't play it | |

The program exits with 1 for a mistake in a script, and with 2 for a wrong option or a file that it can't
read. Output that can't be written gives 101, and a camp that doesn't fit in memory 102.

## Scripts
Lines are played from the top. A time is HH:MM or HH:MM:SS, and 24:20 is 00:20 on the next day. WHEN is
either a TIME, which means the whole run that the device shows then, or FROM-TO, which means a part of one
run. A comment is a line that begins with `#`, or whatever follows a `#` that stands alone.

| Line | What happens |
|-|-|
| `watch NAME RUNNER`, `phone NAME RUNNER` | Declares a device that holds one runner's training |
| `tablet NAME` | Declares one that holds everyone's |
| `day YYYY-MM-DD` | The times below are on this day |
| `record DEVICE FROM-TO METERS...` | Makes one recording, which is paused between its legs |
| `add DEVICE RUNNER FROM-TO METERS` | Adds a run by hand, with no recording |
| `sync A B` | They exchange what they lack, as entries: five-minute pieces, changes and undos |
| `sync A B drop N` | The contact is dropped if another entry, even a repeat, follows the first N, and those aren't saved yet |
| `noise PERCENT seed N` | From here on, messages are lost, repeated and reordered |
| `crash DEVICE` | It restarts, without what it hadn't saved |
| `delete DEVICE RUNNER WHEN` | Deletes a run, or *trims* a part from one |
| `name DEVICE RUNNER TIME WORD...` | Names a run |
| `prefer DEVICE RUNNER WHEN SOURCE` | Uses the recordings of the device SOURCE for a run or a part |
| `distance DEVICE RUNNER WHEN METERS` | Enters the distance of a run, or of a part, by hand |
| `undo DEVICE RUNNER AUTHOR N` | Takes back the Nth change that the device AUTHOR made about that runner |
| `show DEVICE` | Prints what that device shows now |
| `changes DEVICE RUNNER` | Lists the changes that it holds, by start, then author, then number |

## How runs are worked out
These are the main rules, and NOTES.md has the finer ones.

**Sources.** Recordings that overlap or touch are one run, and a pause doesn't split one. An added run
counts as a recording, and is one entry however long it is. Each second goes to one source: a watch beats
a phone, and both beat an added run. The later of two added runs wins, and otherwise the device whose name
sorts first does.

**Corrections** are names, preferences and distances. A preference or a distance overrides that order, and
where two overlap, the later wins each second for which it has a source. A change is *later* than those
that its device held when it was made.

**Deletions.** A deletion takes its time from every recording, even one that arrives afterwards, except for
a run that's added by a device that holds the deletion. It also *suppresses* a whole recording if it covers
at least half of its recorded seconds, and leaves two minutes or less at each end. Deletions that overlap
or touch act as one.

**Names.** Runs that were named apart and then joined keep both names. Each part that a trim leaves keeps
those of the run's names that were given over some of its time, or all of them if none was. A name is
*given over* just the time that `changes` lists for it.

### Changes and undos
A *change* is an added run, a deletion or a correction. Each device numbers its own changes about each
runner from 1, so Amina's `coach 2` means the same everywhere.

```sh
tmp/onerun play - <<'END'
phone p amina
tablet coach
day 2027-01-05
add coach amina 16:00-16:40 8000
delete coach amina 16:10
sync coach p
undo p amina coach 2
changes p amina
END
```
```text
coach added 8,000 m for amina's 2027-01-05 16:00:00-16:40:00
coach deleted amina's 2027-01-05 16:00:00-16:40:00
p undid amina's change coach 2

== p lists amina's changes ==
  2027-01-05 16:00:00-16:40:00  coach 1: added 8,000 m
  2027-01-05 16:00:00-16:40:00  coach 2: deleted  (undone on p)

== After all devices have met, they agree ==
amina, week of 2027-01-04: 8,000 m
  2027-01-05 16:00:00-16:40:00   8,000 m
             16:00:00-16:40:00   8,000 m  added by hand on coach
```

After an undo, runs are worked out without that change, so what it hid or overrode comes back. Other
changes stand, so a run that two devices deleted needs two undos. A device refuses to undo a change that it
doesn't hold, or that it knows is already undone.

### Runs that are still arriving
After a dropped contact, a device may hold only the first pieces of a recording, but each says when the
recording ends. A run is *still arriving* if the missing part overlaps or touches it, and sticks out of it
by more than two minutes at either end. That device then refuses `delete`, `distance` and `prefer` for the
whole run, and the play goes on. `name` still works, and so do those three with FROM-TO.

```sh
tmp/onerun play - <<'END'
watch w amina
tablet coach
day 2027-01-05
record w 06:00-07:00 12000
sync w coach drop 3
delete coach amina 06:05
show coach
END
```
```text
w lost contact with coach after 3 entries
coach changed nothing: amina's 2027-01-05 06:00:00-06:15:00 is still arriving

== coach shows ==
amina, week of 2027-01-04: 3,000 m
  2027-01-05 06:00:00-06:15:00   3,000 m  (still arriving)
             06:00:00-06:15:00   3,000 m  w

== After all devices have met, they agree ==
amina, week of 2027-01-04: 12,000 m
  2027-01-05 06:00:00-07:00:00  12,000 m
             06:00:00-07:00:00  12,000 m  w
```

## Known limits
Most of these can make a total wrong with no warning. Many are avoided by syncing before you make a change.

| Limit | A way round |
|-|-|
| **Adding** | |
| A recording beats an added run, even with no meters, so fewer meters may count than the add prints. | Delete the recorded run, and then add it on the same device. |
| A deletion that the adding device didn't hold takes the added run's seconds, and a distance that it didn't hold replaces its meters. | Sync, and add the run again. |
| **Correcting** | |
| Of two changes made before their devices met, the one made first may win. Even an undone change can decide which. | Sync, and make the right change again. |
| A corrected run can still grow without having been marked as still arriving, and new seconds add to its distance. A device doesn't wait for a recording or an add of which it has nothing, for two minutes or less, or for a missing part that stops short of the run. | Sync, and enter the distance again. |
| A distance is spread evenly over its time, so a right distance for a part can spoil a right one for the whole. | Enter a distance for the rest of the run too. |
| Preferring a device after a distance leaves that distance's share of the pauses, which can give more than either. | Undo the distance. |
| A trim takes its share of a distance, even one that already left the trimmed ride out. | Enter the distance again after the trim. |
| A trim passes on only the names that its device knew, and only to the run that it showed. So a part can be left with no name, or with one that lost elsewhere. | Name that part again. |
| **Deleting** | |
| A trim or a deletion can take up to two minutes more at each end, by suppressing a recording. | Add the lost part by hand. |
| Deleting an added run also deletes a recording of that time which the device never showed. | Undo the deletion, and undo the add instead. |
| Deleting a paused ride also deletes another device's run in its pause. | Undo the deletion, and trim each leg. |
| A pause joins runs that are hours apart, even once its far leg is trimmed, so deleting one deletes both. | Trim the time between them first. |
| Part of a deleted ride comes back if another device recorded it for longer, or in one piece where you deleted two. | Sync, and delete what's left. |
| A trim can end a run's "still arriving", so more of it turns up after it's deleted. | Sync, and delete what's left. |
| **Other** | |
| Hours go up to 99 and a recording can't be undone, so a slip such as `06:00-70:00` hides the next days' runs. | Mend the script, or delete that run and add the real ones. |
| The clocks are taken to agree, so a phone that's five minutes off adds five minutes of running. | Trim the extra minutes. |
| An undo can't be undone. | Make the change again. |
| A year's `camp` of 30 runners takes some 20 seconds. That grows with the square of the weeks, and nearly so with the runners, since each crash rereads a device's disk. | Play fewer weeks. A script of such a year with no crashes takes a few seconds. |
| The simulated disk saves whole entries or none, and devices are trusted not to lie. | There is none. |

## What's proved
These hold whatever entries a device has:
- No second counts from two sources. Every stretch is an undeleted part of a recording that isn't
  suppressed, or part of a distance that was entered by hand for such a recording's time.
- Every recorded or added second counts, unless it's deleted or undone or its recording is suppressed.
- Until a deletion is undone, its seconds count only where a device that held it added a run.
- Each second goes to the source that the rules choose, except that the choice between two recordings from
  one device is only tested. An added run never takes a second from a watch's or a phone's recording that
  isn't suppressed.
- An undo takes back its one change and no other.
- Runs start and end where the rules say, and are marked as still arriving just when the rule says so. Each
  has an undeleted second that was recorded or added.
- A run shows every name that was given over it, unless a later name on that run overlaps it.
- Cutting a piece loses or gains no meter, and the weeks add up to the stretches.

These hold of a device, whatever it receives and whenever it restarts between actions:
- Two devices that hold the same entries about a runner work out the same stretches and corrections.
- What it records, changes or undoes is saved at once, and a restart brings back just what was saved.
- It refuses a deletion or a correction only if it shows no such run, or the run is still arriving as
  described above. It refuses an undo only as described above, and a refusal changes nothing.
- A change's number means the same on two devices, if one holds all that the other has from that author.
- It answers a request with an entry that the asker lacks, whenever it has one.

The proofs are about calls that return, so they don't rule out a panic. They stop at one device's actions.

## What's only tested
- Devices end up with the same entries, whatever is lost, repeated, late or crashed. So they number changes
  alike, and no run is left arriving. That's tried with up to five devices and two runners, and their
  agreement is checked at the end of every play.
- Each stretch, run and week has the right meters. Runs and weeks are compared with a model that goes second
  by second.
- A trim passes on the right names, and a run shows its names in order of time.
- A list of changes is in order and has no repeats, and a refusal gives the right reason.
- A season in which every run is changed plays in seconds.
- The radio, the reading and playing of scripts, and what's printed work as this page says.

## For programmers
Devices only ever add entries and pass them on (src/node.stet). Runs and totals are worked out afresh from
those (src/timeline.stet, runs.stet, naming.stet and weeks.stet), and a correction is tied to a stretch of
time, so regrouping has nothing to lose. To make a change, a device merges only the entries near that run
(src/calendar.stet).

What's proved is stated exactly by the claims on those functions and by the promises in src/promises/. They
use the rules in src/rules.stet, which shares no code with the merge. src/proofs/ has only the steps that
lead to them. Tests that play a script share the helpers in src/plays.tests. To check a change, run
`stet prove --thorough` and then `stet test --thorough --scripts`.
