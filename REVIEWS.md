# Reviews

## 2027-01-08, at 9482904
I found no wrong answer, lost entry or panic, and one case that's too slow.

### What I tried
- 10,000 drawn scripts, with six devices, two runners and times around a Monday's midnight, against a
  model outside the project that goes second by second. They had every kind of change, with undos,
  drops and crashes, and every printed line matched. Noisy contacts afterwards altered no result.
- The 24 given cases, and 200 camps at every level of noise, each also piped from `--script` into `play`.
- Names in other alphabets and with emoji, CRLF, tabs, a BOM, bad dates and numbers, the years 1 and
  9999, the same add twice, an empty script, a folder and a full disk.
- Long histories, and the gaps that README.md and NOTES.md name.

### Bug: a squad that names its runs takes minutes to play
The input is a tablet, and 30 runners who each have a watch and a phone. For each runner, on each day:

    record w0 06:00-07:10 12000
    record p0 06:00:10-07:10:10 12100
    sync w0 p0
    sync p0 coach
    name coach r0 06:05 Easy

and the same again for 16:00-16:45. It should take seconds: README.md gives 10 to 20 for a year of 30
runners, and two years play in 2 s without the `name` lines. With them, one year took 57 s and two took
276 s. For one runner, `distance` in place of `name` was as slow. README.md does warn that the time
grows with the square of the weeks, and its figure is right for `camp` (13 s).

### For the owner to decide
These all follow README.md and NOTES.md, but each can make a total wrong with no warning. The worst are
first. `w` and `p` are Amina's watch and phone, and a `;` separates lines.

1. **An add over deleted time says "added", and counts nothing** (NOTES.md, question 1).
   `add p amina 16:00-16:40 80000; delete p amina 16:10; add p amina 16:00-16:40 8000` ends with no runs.
2. **A distance outlives the add that it corrected.** `add p amina 16:00-16:40 8000;
   distance p amina 16:10 80000; undo p amina p 1; add p amina 16:00-16:40 8000` shows 80,000 m.
3. **A recording beats an add, even with no meters** (question 2).
   `record w 06:00-06:30 0; add p amina 06:00-07:00 14000` shows 7,000 m.
4. **An older change can beat a newer one** if the devices hadn't met.
   `add coach amina 16:00-16:40 80000; add p amina 16:00-16:40 8000` shows 80,000 m. For corrections,
   even a name that was undone can decide it: when p enters 1,250 m and the coach then enters 12,500 m,
   the coach wins, unless p had named the run and undone that first.
5. **A whole run's distance can land on a part of it, with no "still arriving".**
   `record w 06:00-06:07 1400; add w amina 06:07-07:00 10000; sync w coach drop 1;
   distance coach amina 06:01 11400` ends with 21,800 m. So can one entered before a longer recording comes.
6. **A trim or a deletion takes more than it says.** `record w 06:00-06:02 700 06:02-06:30 20000;
   delete w amina 06:02-06:30` loses the 700 m too. After `record w 06:00-07:00 12000;
   delete w amina 06:02-06:05` there are two runs, and `delete w amina 06:30` removes both.
7. **A pause joins runs that are hours apart, even once its far leg is trimmed.** After
   `record w 06:00-07:00 12000 17:00-17:30 20000; delete w amina 17:00-17:30;
   add w amina 12:00-12:30 5000`, `delete w amina 12:10` deletes the morning's run too.
8. **Preferring a device can give more than either source.** `record w 06:00-06:20 4000 06:30-06:50 4000;
   distance w amina 06:05 8200; prefer w amina 06:05 w` shows 9,640 m, with 1,640 m in the pause.
9. **Trimming a ride cuts a distance that already left it out.** `record w 06:00-07:00 12000
   07:00-07:30 20000; distance w amina 06:05 12000; delete w amina 07:00-07:30` shows 8,000 m.
10. **A deleted ride comes back in part** if another device recorded it for longer.
    `record w 14:00-14:20 15000; record p 14:00-14:45 34000; delete w amina 14:05` ends with 18,889 m.

## 2027-01-08, again, at d553bb9
I looked where the review above didn't. I found two wrong answers, each where two rules meet, and more
cases of its slow bug. There was no panic or lost entry. The scripts below are written as above.

### What I tried
- 8,000 drawn histories, of which 6,177 ended with a run on show. On each I made one change of each kind
  but `add` and `prefer`, and compared the runs before and after, going by what NOTES.md promises and
  not by a model. A whole run's distance or name always showed as typed, and an undo always restored
  the runs, even after a crash. Only bug 2 below and gap 6 above broke a promise.
- This build against the one before `add` (3d3682a). Those histories without their adds, and 300 camps
  with and without `--script`, print the same. A year's camp takes as long in both.
- A script cut short at every byte, doubled, in UTF-16, and read through a link, a loop of links, a
  named pipe and a name that isn't UTF-8. The report piped back into `play`. Options out of range, and
  names that look like comments or like the report's own marks.

### Bug 1: deleted rides come back as a run that's nothing but a pause
There's a ride out and a ride back. The watch is paused between them, and the phone is stopped.

    record w 14:00-14:20 15000 15:00-15:20 15000
    record p 14:00-14:20 15000
    record p 15:00-15:20 15000
    distance w amina 14:05 31000
    delete p amina 14:05
    delete p amina 15:05

It should end with `amina: no runs`, as it does without the `distance` line. Every recorded second is
deleted, and NOTES.md says that a distance "never outlives the recordings that it corrects". Instead the
week has 15,500 m, from a run at 14:20-15:00, when neither device recorded anything. Trimming both legs
on the watch also leaves the pause as a run. NOTES.md's rules for pauses and for suppression allow this,
so they don't keep that promise.

### Bug 2: a trim loses a run's name, or brings back a name that had lost

    record w 06:00-07:00 12000
    sync w coach drop 1
    name coach amina 06:02 Tempo
    sync w coach
    show coach
    delete coach amina 06:00-06:05

The coach shows 06:00-07:00 as "Tempo", so 06:05-07:00 should still be "Tempo". SPEC.md keeps corrections
through regrouping, and README.md says that `name` works on a run that's still arriving. Instead it has
no name, on any device. Without `drop 1` it keeps the name.

NOTES.md also says "Both halves of a named run that's split keep its name". In each of these, the watch
shows one run named "Tempo" just before the trim:
- `record w 06:00-06:20 4000; record p 06:00-07:00 12000; name w amina 06:05 Tempo; sync w p;
  delete w amina 06:30-06:35` leaves the second half with no name.
- `record w 06:00-07:00 12000; record p 06:00-06:20 4000; name w amina 06:05 Easy;
  name p amina 06:05 Tempo; sync w p; delete w amina 06:30-06:35` names the second half "Easy".

### More cases of the slow bug above
- A year of 30 runners, with one run a day, plays in 2 s. It takes 44 s if the coach trims each run, and
  74 s if the coach prefers the phone for each.
- `camp --runners 100 --weeks 52` took 317 s. With 30 runners it took 48 s, where README.md says 10 to 20
  and the review above measured 13 for the same code, so this machine may be slower.

### More for the owner to decide
These follow README.md and NOTES.md, but each can make a total wrong with no warning. The worst are first.

11. **Deleting an add deletes the real run too,** though the device never showed the recording.
    `record w 06:00-07:00 12000; add coach amina 06:00-07:00 12000; delete coach amina 06:05` leaves no runs.
12. **Deleting a paused ride deletes the run in its pause,** also unseen. `record w 06:00-07:30 20000;
    record p 05:30-05:50 15000 08:00-08:20 15000; delete p amina 05:35` leaves no runs.
13. **A slip in an hour hides the next days' runs.** Hours go up to 99, and a recording can't be undone.
    `record w 06:00-70:00 12000; record w 30:00-31:00 12000; record w 54:00-55:00 12000` shows 12,000 m.
14. **Two right distances make a wrong one.** `record w 06:00-06:30 4000 06:30-07:00 9000;
    distance w amina 06:05 13000; distance w amina 06:30-07:00 9000` shows 15,500 m.
15. **A trim can end "still arriving",** so a deleted run comes back. `record w 06:00-06:20 4000
    06:21-07:00 8000; sync w coach drop 4; delete coach amina 06:18-06:20; delete coach amina 06:05` ends
    with 8,000 m.
16. **A ride that's deleted in two parts leaves scraps.** `record w 14:00-14:20 15000;
    record w 14:21-14:40 14000; record p 13:59-14:41 31500; delete w amina 14:05; delete w amina 14:25`
    ends with three runs of 750 m.
17. **A phone whose clock is five minutes off adds five minutes of running.**
    `record w 06:00-07:00 12000; record p 06:05-07:05 12000` shows 13,000 m.
