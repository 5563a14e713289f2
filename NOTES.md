# Notes

## Rules that must always hold
1. No second of my training is counted twice.
2. Every second that I recorded and didn't delete is counted, from the best source that has it, except
   that a recording which a deletion suppresses goes whole, undeleted seconds and all. Just after I add a
   run, its device counts every one of its seconds.
3. What I deleted stays deleted until its deletion is undone, whichever recording of it turns up later and
   whatever is corrected. Only a run added by a device that held the deletion can fill its time.
4. Devices with the same recordings, changes and undos show the same whole meters, in whatever order
   they got them.
5. My corrections still apply after runs are regrouped. Just after I trim a named run, each part that my
   device shows has a name, and only names that the run had.
6. No dropped contact or crash loses what I recorded, changed or undid, or alters which change a number
   means. Once my devices and the coach's have met, they all have it, and no run is still arriving.
7. While my run is still arriving on a device, that device says so, and won't delete it as a whole, or
   set its distance or source as a whole. Any other run that a device shows can be deleted and corrected.
8. An undo takes back one change and no other. On a device that holds the undo, that change has no effect
   on any run or total, whichever of the two came first.
9. Every run has an undeleted second that was recorded or added.

## Other rules
These add to SPEC.md and README.md. As there, an added run counts as a recording.

### Runs
- A recording reaches from its first known piece to its last, and other sources fill its pauses. Paused
  time that deletions cut off from every recorded second no longer belongs to it, so it joins no runs.
- A deletion takes every second of its stretch, pauses included. Deleted time splits a run, even within
  a pause, unless an added run fills it.
- Where one device's recordings overlap, the piece that it wrote first wins.
- The meters of a piece or an added run are spread evenly over its seconds, in whole meters that add up.
- Every time is on the camp's wall clock, with no daylight saving time. A week begins on Monday at 00:00,
  and a run that crosses that moment is shared between the two weeks.

### Which change is later
- Of two corrections whose devices hadn't seen each other's, the later is the one at the end of the longer
  chain of corrections, and then the one whose device's name sorts first. Added runs are ordered in the
  same way, in chains of their own.
- An undone change still counts in its chain, also for changes that are made afterwards.

### Added runs
- An add is never refused. It has no missing part, but its run can wait for a recording's.
- A deletion that the adding device held doesn't help to suppress the added run either.
- Where an added run is the best-ranked source, the distances that its device held are passed over. All
  other corrections of its stretch apply to it, even earlier ones, and even where it fills deleted time.
- Preferring a device doesn't mean a run that was added on it.

### Distances
- A distance is spread over its whole stretch, pauses included. It counts only in time that belongs to a
  recording that has arrived and isn't suppressed, so it never outlives the recordings that it corrects.

### Names
- A name is *on* a run if it was given over some of it, or a trim passed it there. It loses to a later name
  on that run that overlaps it, and a trim doesn't bring it back. A run shows its names in order of time.
- Naming one part of a split run leaves the others alone. If they're then joined again, the run has the new
  name, and any older one that wasn't given over the renamed part.
- Once a name is undone, the parts have the names that they would have had without it. Undoing a trim
  doesn't alter what a later trim passed on.
- A run that's added within deleted time has the names that were given over that time. It gets no other
  from a trim, unless it joins a remaining part.

### Runs that are still arriving
- A recording's missing part reaches from the end of the last piece that the device holds to the
  recording's end, pauses included, even if that time is deleted or the recording is suppressed.
- Other devices' deletions and corrections apply to a run that's still arriving.

### Undos and saving
- Any device that holds a change can undo it, even if its run is deleted or still arriving. One that holds
  an undo but not its change doesn't list that change, and refuses to undo it as one that it doesn't hold.
- If several devices undid a change, `changes` names the one that sorts first.
- Undoing an add leaves the corrections and deletions of its stretch, which apply to whatever else is there.
- The other deletions are judged without an undone one, so a recording that two of them suppressed together
  may come back, less the seconds that are still deleted.
- A change or an undo also saves all that its device had received. A refusal saves nothing, and takes no
  number.

### Scripts
- It's a mistake in a script for a watch or a phone to change another runner's training, or for a count,
  such as an undo's N, to be over 2^56.
