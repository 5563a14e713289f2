# Notes

## Open questions about the spec
- **How much does a deletion suppress?** Every second of the run as the deleting device showed it,
  pauses included. A recording goes whole if at least half of its recorded seconds are in that stretch
  and it sticks out by at most two minutes at each end, since no two devices are started together. Any
  other keeps its outer seconds, because whoever deleted never saw them.
- **Should deleting a half-synced run delete the rest of it?** It doesn't: delete the first 15 minutes
  of an hour's recording, and the other 45 turn up. A deletion could also name the recordings that it
  saw, but would then take for good what nobody had looked at.
- **Should two deletions act as one?** They do if they overlap or touch, so a second one can take away
  a scrap of up to two minutes that the first had left as a run of its own. With a gap between them
  they don't, so a late recording of both leaves three scraps: its two ends and the gap. Judging each
  deletion alone would leave more scraps, and bridging gaps would lose more undeleted seconds.
- **Is a distance for "the run" about what was shown, or the whole run?** What was shown. Enter
  12,500 m when only 15 minutes of a 12,000 m hour have arrived, and it ends up as 21,500 m. The
  distance could stretch with its run, but would then swallow any run that's joined to it.
- **Can a distance be taken back?** Only by entering another. Preferring a device afterwards leaves the
  distance's share of the pauses. A preference could instead cancel the distances under it.
- **Which names does a run have when its halves are joined again?** If one half was renamed, only the
  new name, though the other half showed the old one. Keeping both would bring back the old name of
  any run that was renamed while half-synced.
- **What is a correction?** The spec names only deletion. There are three more: prefer a device for a
  stretch, enter a stretch's distance by hand, and name a run.
- **What is the ranking?** A watch beats a phone. Between two of a kind, the name that sorts first
  wins, and on one device the piece that it wrote first.
- **Does a pause mean "don't count this"?** No. It's a gap in one source, and another source fills it.
- **Do the clocks agree?** They're taken to. Every time is on the camp's wall clock, and Kenya has no
  daylight saving time.

## Rules that must always hold
1. No second of my training is counted twice.
2. Every second that I recorded and didn't delete is counted, from the best source that has it.
3. A run that I deleted stays deleted, whichever recording of it turns up later.
4. Devices with the same recordings and corrections show the same whole meters, in whatever order
   they got them.
5. My corrections still apply after runs are regrouped.
6. No dropped contact or crash loses what I recorded or corrected, and once the devices have met,
   they all have it.

## Other rules
- Recordings that overlap or touch are one run. A recording reaches from its first known piece to its
  last, so a pause doesn't split it. Deleted time does split a run.
- A piece's meters are spread evenly over its seconds, in whole meters that add up to the piece.
- Where corrections overlap, the later one wins each second for which it has a source. "Later" means
  made by a device that had seen the other. Otherwise it's the one at the end of the longer chain of
  corrections, and then the one whose device's name sorts first.
- A device can only correct or delete a run that it shows, and only its own runner's unless it's a
  tablet.
- A deletion beats every correction, and can't be undone.
- A distance entered by hand is spread over its whole stretch, pauses included. If the run grows later,
  the new seconds add to it. It counts only where a recording has arrived and isn't suppressed, so it
  never outlives the recordings that it corrects.
- Runs that were named apart and then joined keep both names, until the joined run is named.
- Both halves of a named run that's split keep its name, and naming one half leaves the other alone.
- A week begins on Monday at 00:00. A run that crosses that moment is shared between the two weeks.
