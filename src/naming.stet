// Works out a run's names, by this rule.
//
// 1. A name is tied to the time that it was given over, so it outlives any regrouping. It's a run's
//    *own* if that time overlaps the run. It's *on* a run if it's the run's own, or is inherited.
// 2. A trim *carries* every name that's on its run, as the trimming device has it. That includes
//    those that don't show, which have to stay beaten until the ones ahead of them are undone.
// 3. A run *inherits* what a trim carries if it shares a part with the trimmed run, and that part
//    isn't all within the trimmed time. A trim that held another overrules it where both reach,
//    since it went by what that one left.
// 4. A name on a run is *beaten* if a later one on that run overlaps it.
// 5. A run shows its own unbeaten names. It shows an unbeaten name that it inherits too, unless an
//    unbeaten name was given over a part that trims have brought that one to.
import ./entries { CarriedName, Counts, Deletion, EntryId, NameOrigin, Signed, Trim }
import ./rules { is_later }
import ./spans { Span }
import ./timeline { Timeline }

// `parts` is all the time that trims have brought the name to, on its way to the run.
pub data InheritedName { id: EntryId, given: Span, parts: List<Span> }

// It's a name that the run owns or inherits, though it may not show.
spec fn is_on(signed: Signed, run: Span, inherited: [InheritedName]) -> Bool {
  signed.correction is :name(_)
    and (signed.span.overlaps(run) or any name in inherited { name.id == signed.id })
}

// Both names are on the run, and some second is under both.
spec fn compete(one: Signed, other: Signed, run: Span, inherited: [InheritedName]) -> Bool {
  is_on(one, run, inherited) and is_on(other, run, inherited) and one.span.overlaps(other.span)
}

// A name that was given over the run, and is later than all its rivals, is shown.
pub spec fn loses_no_name(
  run: Span,
  names: [Text],
  corrections: [Signed],
  inherited: [InheritedName],
) -> Bool {
  every signed in corrections {
    if signed.correction is :name(name) and signed.span.overlaps(run) {
      names.has(name) or any rival in corrections {
        rival != signed and compete(signed, rival, run, inherited) and not is_later(signed, rival)
      }
    }
  }
}

spec fn is_unbeaten(
  signed: Signed,
  run: Span,
  corrections: [Signed],
  inherited: [InheritedName],
) -> Bool {
  is_on(signed, run, inherited) and every rival in corrections {
    not (compete(signed, rival, run, inherited) and is_later(rival, signed))
  }
}

pub spec fn has_no_stale_name(
  run: Span,
  names: [Text],
  corrections: [Signed],
  inherited: [InheritedName],
) -> Bool {
  every name in names {
    any signed in corrections {
      signed.correction == :name(name) and is_unbeaten(signed, run, corrections, inherited)
    }
  }
}

// What a deletion from this run carries (rule 2). It's none if the run has no name, or all of it is
// deleted.
pub fn trim_of(run: Span, deleted: Span, merged: Timeline, take held: Counts) -> Frozen<Trim>? {
  if deleted == run { return none }
  var names = names_on(run, merged.corrections, []).map(signed => {
    CarriedName { id: signed.id, given: signed.span, origin: :own }
  })

  for name in inherited_by(run, merged.deletions) {
    // It may be the run's own, even though only a trim has brought word of it.
    origin: NameOrigin = if name.given.overlaps(run) { :own } else { :inherited(name.parts) }
    names.push_unique(CarriedName { id: name.id, given: name.given, origin })
  }

  if names.is_empty() { none } else { Frozen.of(Trim { run, names, held }) }
}

// The names that a run inherits (rule 3).
pub fn inherited_by(run: Span, deletions: [Deletion]) -> List<InheritedName> {
  claim every name in result {
    any deletion in deletions {
      deletion.trim is some(trim)
        and trim.run.overlaps(run)
        and any carried in trim.names { carried.id == name.id }
    }
  }

  reaching = trims_reaching(run, deletions)
  var inherited = List<InheritedName>()
  for reach in reaching {
    if reaching.any(other => other.overrules(reach)) { continue }
    for name in reach.trim.names {
      parts: List<Span> = match name.origin {
        :own => [reach.part]
        :inherited(earlier) => spans.union(earlier + [reach.part])
      }

      inherited.push_unique(InheritedName { id: name.id, given: name.given, parts })
    }
  }

  inherited
}

// A trim, and the part that its run shares with the run that's being named.
data Reach { id: EntryId, trim: Frozen<Trim>, part: Span }

fn Reach.overrules(self, other: Reach) -> Bool {
  @trim.run.overlaps(other.part) and @trim.held.has(other.id)
}

fn trims_reaching(run: Span, deletions: [Deletion]) -> List<Reach> {
  var reaching = deletions.filter_map(deletion => {
    trim = try deletion.trim
    part = try trim.run.intersection(run)

    // A run that was added within the trimmed time is no part of the one that was trimmed.
    if deletion.span.contains(part) { none } else { Reach { id: deletion.id, trim, part } }
  })

  // The order is only for speed. A device's last trim usually overrules all its others, so a search
  // for one that overrules ends soonest if that comes first.
  reaching.reverse()
  reaching
}

// The names that a run shows (rules 4 and 5), in order of time.
pub fn names_of(run: Span, latest_first: [Signed], inherited: [InheritedName]) -> List<Text> {
  proved require entries.is_latest_first(latest_first)
  claim loses_no_name(run, result, latest_first, inherited)
  claim has_no_stale_name(run, result, latest_first, inherited)

  leaders = unbeaten(names_on(run, latest_first, inherited))
  in_order_of_time(leaders.filter(signed => {
    signed.span.overlaps(run)
      or inherited.any(name => name.id == signed.id and not is_any_given_over(leaders, name.parts))
  }))
}

fn is_any_given_over(names: [Signed], parts: [Span]) -> Bool {
  parts.any(part => names.any(name => name.span.overlaps(part)))
}

// A later name elsewhere has no say, or naming one half of a split run would leave the other half
// with none.
fn names_on(run: Span, latest_first: [Signed], inherited: [InheritedName]) -> List<Signed> {
  claim every signed: Signed {
    result.has(signed) == (latest_first.has(signed) and is_on(signed, run, inherited))
  }

  claim if entries.is_latest_first(latest_first) { entries.is_latest_first(result) }

  latest_first.filter(signed => {
    signed.correction is :name(_)
      and (signed.span.overlaps(run) or inherited.any(name => name.id == signed.id))
  })
}

spec fn is_challenged(signed: Signed, rivals: [Signed]) -> Bool {
  any rival in rivals {
    rival != signed and signed.span.overlaps(rival.span) and not is_later(signed, rival)
  }
}

spec fn is_beaten(signed: Signed, rivals: [Signed]) -> Bool {
  any rival in rivals { signed.span.overlaps(rival.span) and is_later(rival, signed) }
}

// The names that no later one overlaps.
fn unbeaten(latest_first: [Signed]) -> List<Signed> {
  proved require entries.is_latest_first(latest_first)
  claim every signed in latest_first { result.has(signed) or is_challenged(signed, latest_first) }
  claim every signed in result {
    latest_first.has(signed) and not is_beaten(signed, latest_first)
  }

  var leaders = List<Signed>()
  for at, signed in latest_first {
    invariant every done in latest_first[..at] {
      leaders.has(done) or is_challenged(done, latest_first)
    }

    invariant every done in leaders { latest_first.has(done) and not is_beaten(done, latest_first) }

    span = signed.span
    if not latest_first[..at].any(later => later.span.overlaps(span)) { leaders.push(signed) }
  }

  leaders
}

fn in_order_of_time(shown: [Signed]) -> List<Text> {
  claim every name: Text {
    result.has(name) == any signed in shown { signed.correction == :name(name) }
  }

  var names = List<Text>()
  for signed in shown.sorted_by(each => each.span.start) {
    if signed.correction is :name(name) { names.push_unique(name) }
  }

  names
}
