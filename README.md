# One Run on Three Devices

Watches, phones and a coach's tablet merge overlapping recordings into single runs, choosing a source
for each stretch and keeping corrections through regrouping. `onerun` plays those devices on a
simulated network, and prints weekly distances and the source behind every stretch.

    stet build -o tmp/onerun
    tmp/onerun play examples/tuesday.txt          # one morning, told by hand
    tmp/onerun camp --runners 3 --weeks 2         # a made-up camp, with drops and crashes
    tmp/onerun camp --seed 7 --script | tmp/onerun play -

A play ends with all the devices meeting, and prints what they agree on:

    amina, week of 2027-01-04: 17,744 m
      2027-01-05 05:59:40-07:10:15  17,744 m  Warm-up + Tempo
                 05:59:40-06:00:00      77 m  phone
                 06:00:00-06:20:00   4,000 m  watch
                 06:20:00-06:35:00   3,506 m  phone
                 06:35:00-06:50:00   4,500 m  entered by hand on coach
                 06:50:00-06:53:00     702 m  phone
                 06:53:00-07:10:00   4,900 m  watch
                 07:10:00-07:10:15      59 m  phone

It exits with 1 for a mistake in a script, and with 2 for a wrong option or a file it can't read.

## Scripts
Lines are played from the top. A time is HH:MM or HH:MM:SS, and 24:20 is 00:20 on the next day. A
comment is a line that begins with `#`, or whatever follows a `#` that stands alone.

| Line | What happens |
|-|-|
| `watch NAME RUNNER`, `phone NAME RUNNER` | Declares a device that holds one runner's training |
| `tablet NAME` | Declares one that holds everyone's |
| `day YYYY-MM-DD` | The times below are on this day |
| `record DEVICE FROM-TO METERS...` | Makes one recording, which is paused between its legs |
| `sync A B` | They exchange what they lack, as entries: five-minute pieces, and corrections |
| `sync A B drop N` | The contact is dropped after N entries, and those aren't saved yet |
| `noise PERCENT seed N` | From here on, messages are lost, repeated and reordered |
| `crash DEVICE` | It restarts, without what it hadn't saved |
| `delete DEVICE RUNNER TIME` | Deletes the run that the device shows at that time |
| `name DEVICE RUNNER TIME WORD...` | Names that run |
| `prefer DEVICE RUNNER WHEN SOURCE` | Uses the device SOURCE for a run (a TIME) or a part of one (FROM-TO) |
| `distance DEVICE RUNNER WHEN METERS` | Enters the distance of a run, or of a part, by hand |
| `show DEVICE` | Prints what that device shows now |

## How it works
Devices only ever add entries and pass them on (src/node.stet). Runs and totals are worked out afresh
from those (src/timeline.stet, runs.stet and weeks.stet), and a correction is tied to a stretch of
time, so regrouping has nothing to lose. NOTES.md has the rules, and the choices that the spec left open.

A year for 30 runners plays in about 10 seconds. That grows with the square of the weeks, since each
crash rereads a device's disk and each correction rereads a runner's history.

## What's proved
- No second counts from two sources, and no deleted second counts at all.
- Every recorded second counts, unless it's deleted or within two minutes of a deletion.
- Each second goes to the first candidate in line that has it. Lining them up, by correction and then
  by rank, is only tested.
- The same entries give the same stretches in any order, as long as no two share an author and a
  number. That devices never reuse a number is only tested.
- Cutting a piece loses or gains no meter, and the weeks add up to the stretches. Which week a second
  falls in is only tested.
- A device's own entries are never among those waiting to be saved, and nothing is taken off its disk.

## What's only tested
- Sources, deletions, grouping and weekly totals, against a model that goes second by second.
- That corrections and names outlive a join, and that a late recording of a deleted run leaves no
  scraps.
- That devices lose nothing and end up agreeing, whatever is lost, repeated, late or crashed. Their
  agreement is also checked at the end of every play.
- Reading scripts, and the printed report.

The simulated disk saves whole entries or none, and devices are trusted not to lie.
