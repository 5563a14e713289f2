# Reviews

## 2027-01-08, at 9482904
I found no wrong answer, lost entry or panic, and one case that's too slow.

### What I tried
- 10,000 drawn scripts, with six devices, two runners and times around a Monday's midnight, against a
  model outside the project that goes second by second. They had every kind of change, with undos,
  drops and crashes, and every printed line matched. Noisy contacts afterwards altered no result.
- The 24 given cases, and 200 camps at every level of noise, each also piped from `--script` into `play`.
- Names in other alphabets and with emoji, CRLF, tabs, a BOM, bad dates and numbers, the years 1 and
  9999, the same add twice, an empty script, a folder and a full disk.
- Long histories, and the gaps that README.md and NOTES.md name.

### Bug: a squad that names its runs takes minutes to play
The input is a tablet, and 30 runners who each have a watch and a phone. For each runner, on each day:

    record w0 06:00-07:10 12000
    record p0 06:00:10-07:10:10 12100
    sync w0 p0
    sync p0 coach
    name coach r0 06:05 Easy

and the same again for 16:00-16:45. It should take seconds: README.md gives 10 to 20 for a year of 30
runners, and two years play in 2 s without the `name` lines. With them, one year took 57 s and two took
276 s. For one runner, `distance` in place of `name` was as slow. README.md does warn that the time
grows with the square of the weeks, and its figure is right for `camp` (13 s).

### For the owner to decide
These all follow README.md and NOTES.md, but each can make a total wrong with no warning. The worst are
first. `w` and `p` are Amina's watch and phone, and a `;` separates lines.

1. **An add over deleted time says "added", and counts nothing** (NOTES.md, question 1).
   `add p amina 16:00-16:40 80000; delete p amina 16:10; add p amina 16:00-16:40 8000` ends with no runs.
2. **A distance outlives the add that it corrected.** `add p amina 16:00-16:40 8000;
   distance p amina 16:10 80000; undo p amina p 1; add p amina 16:00-16:40 8000` shows 80,000 m.
3. **A recording beats an add, even with no meters** (question 2).
   `record w 06:00-06:30 0; add p amina 06:00-07:00 14000` shows 7,000 m.
4. **An older change can beat a newer one** if the devices hadn't met.
   `add coach amina 16:00-16:40 80000; add p amina 16:00-16:40 8000` shows 80,000 m. For corrections,
   even a name that was undone can decide it: when p enters 1,250 m and the coach then enters 12,500 m,
   the coach wins, unless p had named the run and undone that first.
5. **A whole run's distance can land on a part of it, with no "still arriving".**
   `record w 06:00-06:07 1400; add w amina 06:07-07:00 10000; sync w coach drop 1;
   distance coach amina 06:01 11400` ends with 21,800 m. So can one entered before a longer recording comes.
6. **A trim or a deletion takes more than it says.** `record w 06:00-06:02 700 06:02-06:30 20000;
   delete w amina 06:02-06:30` loses the 700 m too. After `record w 06:00-07:00 12000;
   delete w amina 06:02-06:05` there are two runs, and `delete w amina 06:30` removes both.
7. **A pause joins runs that are hours apart, even once its far leg is trimmed.** After
   `record w 06:00-07:00 12000 17:00-17:30 20000; delete w amina 17:00-17:30;
   add w amina 12:00-12:30 5000`, `delete w amina 12:10` deletes the morning's run too.
8. **Preferring a device can give more than either source.** `record w 06:00-06:20 4000 06:30-06:50 4000;
   distance w amina 06:05 8200; prefer w amina 06:05 w` shows 9,640 m, with 1,640 m in the pause.
9. **Trimming a ride cuts a distance that already left it out.** `record w 06:00-07:00 12000
   07:00-07:30 20000; distance w amina 06:05 12000; delete w amina 07:00-07:30` shows 8,000 m.
10. **A deleted ride comes back in part** if another device recorded it for longer.
    `record w 14:00-14:20 15000; record p 14:00-14:45 34000; delete w amina 14:05` ends with 18,889 m.
