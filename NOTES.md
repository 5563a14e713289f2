# Notes

## Rules that must always hold
1. No second of my training is counted twice.
2. Every second that I recorded and didn't delete is counted, from the best source that has it, except
   that a recording which a deletion suppresses goes whole, undeleted seconds and all.
3. What I deleted stays deleted until its deletion is undone, whichever recording of it turns up later.
   Only a run added by a device that held the deletion can fill its time.
4. Devices with the same recordings, changes and undos show the same whole meters, in whatever order
   they got them.
5. My corrections still apply after runs are regrouped.
6. No dropped contact or crash loses what I recorded or corrected, and once the devices have met,
   they all have it.
7. While my run is still arriving on a device, that device says so, and won't delete it as a whole, or
   set its distance or source as a whole.
8. Any other run that a device shows can be deleted and corrected.
9. Once all devices have met, no run is still arriving.
10. On a device that holds my undo, that change has no effect on any run or total, whichever of the two
    came first.
11. An undo takes back that one change and no other.
12. No crash or dropped contact loses my undo, or alters which change a number means.
13. A run that I add reaches all my devices and the coach's once they've met, whatever is dropped or
    crashes.
14. Just after I add a run, its device counts every one of its seconds, once.
15. Every run has an undeleted second that was recorded or added.
16. Just after I trim a named run, each part that my device shows has a name, and only names that the
    run had.

## Other rules
### Runs
- Recordings that overlap or touch are one run. A recording reaches from its first known piece to its
  last, so a pause doesn't split it. Deleted time does split a run, unless an added run fills it.
- A pause is a gap in one source, and another source fills it.
- Paused time that deletions cut off from every recorded second of its recording no longer belongs to
  that recording. It joins no runs, and no distance counts there on its account.
- A watch beats a phone. Between two of a kind, the name that sorts first wins, and on one device the
  piece that it wrote first.
- A piece's meters are spread evenly over its seconds, in whole meters that add up to the piece.
- The clocks are taken to agree. Every time is on the camp's wall clock, with no daylight saving time.
- A week begins on Monday at 00:00. A run that crosses that moment is shared between the two weeks.

### Runs that are added by hand
- An added run is a recording of one piece, and the rules here for recordings apply to it. So it joins
  runs, a deletion can suppress it, and corrections of its stretch apply to it, even earlier names.
- In seconds where an added run is the best-ranked source, the distances that its device held are passed
  over. Other distances apply to it, even one that was entered first on a device that it hadn't met.
- A deletion that the adding device held doesn't take that run's seconds, split it or help to suppress
  it. It still applies to every other recording, and every other deletion applies to the added run.
- It ranks below every watch and phone, whichever came first. It counts only the seconds that they
  lack, pauses included, with those seconds' share of its meters.
- Where added runs overlap, the later one wins each second. "Later" is as for corrections, but added
  runs have chains of their own, in which undone ones still count.
- Preferring a device means its recordings, and not a run that was added on it.
- An add is never refused. It has no missing part, but its run can wait for a recording's.
- Undoing an add leaves the corrections and deletions of its stretch. They apply to whatever else is
  recorded or added there, by the rules above, and to nothing otherwise.

### Runs that are still arriving
- A device that holds any piece of a recording knows when it ends, with no extra entry.
- If it lacks some pieces, the *missing part* reaches from the end of the last one that it holds to the
  recording's end, pauses included, even if that time is deleted or the recording is suppressed.
- A run is *still arriving* if a missing part overlaps or touches it as shown, and sticks out of it by
  more than two minutes at either end.
- A missing part that stops short of a run doesn't hold it up, even if a pause will join the two.
- A run that's still arriving can be named, and trimmed or corrected by FROM-TO. Other devices'
  deletions and corrections apply to it.
- A refusal writes nothing and saves nothing.

### Deletions
- A deletion takes every second of the run as the deleting device showed it, pauses included. A *trim*
  is a deletion of just FROM-TO, which has to lie within one run. A trim within a pause splits the run.
- A deletion suppresses a recording if at least half of its recorded seconds are in that stretch, and it
  sticks out by at most two minutes at each end. Any other recording keeps its outer seconds.
- Deletions that overlap or touch act as one. With a gap between them, each is judged alone.
- No correction brings back a deleted second. So a trim takes its seconds' share of a distance entered
  by hand. Where an added run fills deleted time, a distance can correct that run.

### Corrections
- There are three: prefer a device for a stretch, enter a stretch's distance by hand, and name a run.
- A device can only correct or delete a run that it shows, and only its own runner's unless it's a
  tablet.
- Where corrections overlap, the later one wins each second for which it has a source. "Later" means
  made by a device that had seen the other. Otherwise it's the one at the end of the longer chain of
  corrections, and then the one whose device's name sorts first.
- A distance entered by hand is spread over its whole stretch, pauses included. If the run grows later,
  the new seconds add to it. It counts only in time that belongs to a recording that has arrived and
  isn't suppressed, so it never outlives the recordings that it corrects.
- Preferring a device after a distance was entered leaves the distance's share of the pauses.
- Runs that were named apart and then joined keep both names, until the joined run is named.
- Of the names that the trimming device showed on a run, each remaining part keeps those that were given
  over some of its time, or all of them if none was. A name that had lost stays lost.
- A name is *given over* just the time that `changes` lists for it, and not time that a trim passed it to.
- Once a name is undone, the parts have the names that they would have had without it. Undoing a trim
  doesn't alter what a later trim passed on.
- Naming one part leaves the others alone. If they're then joined again, the run has the new name, and
  any older one that wasn't given over the renamed part.
- A run that's added within deleted time has the names that were given over that time. It gets no other
  from a trim, unless it joins a remaining part.

### Changes and undos
- A *change* is an added run, a deletion or a correction. Each device numbers its own changes about each
  runner from 1. What a watch or a phone records, undos and refusals take no number.
- Any device that holds a change can undo it, even if its run is deleted or still arriving, unless it
  already holds an undo of it. An undo can't be undone.
- Runs are worked out as if an undone change weren't there. The other deletions are judged without it,
  so a recording that two of them suppressed together may come back, less the seconds still deleted.
- An undone correction still counts in the chains that decide which is later, also for corrections that
  are made afterwards.
- A device that holds an undo but not its change doesn't list that change, and refuses to undo it as one
  that it doesn't hold.
- Like a change, an undo also saves all that its device had received.
- As with a script's other counts, an N over 2^56 is a mistake in the script.
