// Works out a run's names. Each is tied to the time that it was given over, so it outlives any
// regrouping, and a trim passes it on to the parts that it cuts off from that time.
import ./entries { Deletion, Passed, Signed }
import ./rules { is_later }
import ./spans { Span }

spec fn is_passed(signed: Signed, heir: Passed) -> Bool { heir.name == signed.id }

// It's a name that was given over the run or passed to it, though it may not show.
spec fn is_on(signed: Signed, run: Span, passed: [Passed]) -> Bool {
  signed.correction is :name(_)
    and (signed.span.overlaps(run) or any heir in passed { is_passed(signed, heir) })
}

// Both names are on the run, and some second is under both.
spec fn compete(one: Signed, other: Signed, run: Span, passed: [Passed]) -> Bool {
  is_on(one, run, passed) and is_on(other, run, passed) and one.span.overlaps(other.span)
}

// A name that was given over the run, and is later than all its rivals, is shown.
pub spec fn loses_no_name(
  run: Span,
  names: [Text],
  corrections: [Signed],
  passed: [Passed],
) -> Bool {
  every signed in corrections {
    if signed.correction is :name(name) and signed.span.overlaps(run) {
      names.has(name) or any rival in corrections {
        rival != signed and compete(signed, rival, run, passed) and not is_later(signed, rival)
      }
    }
  }
}

spec fn is_unbeaten(signed: Signed, run: Span, corrections: [Signed], passed: [Passed]) -> Bool {
  is_on(signed, run, passed) and every rival in corrections {
    not (compete(signed, rival, run, passed) and is_later(rival, signed))
  }
}

pub spec fn has_no_stale_name(
  run: Span,
  names: [Text],
  corrections: [Signed],
  passed: [Passed],
) -> Bool {
  every name in names {
    any signed in corrections {
      signed.correction == :name(name) and is_unbeaten(signed, run, corrections, passed)
    }
  }
}

// The names that a run shows, in order of time. `passed` is what `passed_to` gives for it.
pub fn names_of(run: Span, latest_first: [Signed], passed: [Passed]) -> List<Text> {
  proved require entries.is_latest_first(latest_first)
  claim loses_no_name(run, result, latest_first, passed)
  claim has_no_stale_name(run, result, latest_first, passed)

  leaders = unbeaten(names_on(run, latest_first, passed))
  in_order_of_time(leaders.filter(signed => {
    signed.span.overlaps(run)
      or passed.any(heir => heir.name == signed.id and not gives_way(heir, leaders))
  }))
}

// A later name elsewhere has no say, or naming one half of a split run would leave the other half
// with none.
fn names_on(run: Span, latest_first: [Signed], passed: [Passed]) -> List<Signed> {
  claim every signed: Signed {
    result.has(signed) == (latest_first.has(signed) and is_on(signed, run, passed))
  }

  claim if entries.is_latest_first(latest_first) { entries.is_latest_first(result) }

  latest_first.filter(signed => {
    signed.correction is :name(_)
      and (signed.span.overlaps(run) or passed.any(heir => heir.name == signed.id))
  })
}

spec fn is_challenged(signed: Signed, rivals: [Signed]) -> Bool {
  any rival in rivals {
    rival != signed and signed.span.overlaps(rival.span) and not is_later(signed, rival)
  }
}

spec fn is_beaten(signed: Signed, rivals: [Signed]) -> Bool {
  any rival in rivals { signed.span.overlaps(rival.span) and is_later(rival, signed) }
}

// The names that no later one overlaps.
fn unbeaten(latest_first: [Signed]) -> List<Signed> {
  proved require entries.is_latest_first(latest_first)
  claim every signed in latest_first { result.has(signed) or is_challenged(signed, latest_first) }
  claim every signed in result {
    latest_first.has(signed) and not is_beaten(signed, latest_first)
  }

  var leaders = List<Signed>()
  for at, signed in latest_first {
    invariant every done in latest_first[..at] {
      leaders.has(done) or is_challenged(done, latest_first)
    }

    invariant every done in leaders { latest_first.has(done) and not is_beaten(done, latest_first) }

    span = signed.span
    if not latest_first[..at].any(later => later.span.overlaps(span)) { leaders.push(signed) }
  }

  leaders
}

// Whether a part that the name was passed to has a name of its own.
fn gives_way(heir: Passed, leaders: [Signed]) -> Bool {
  heir.parts.any(part => leaders.any(own => own.span.overlaps(part)))
}

fn in_order_of_time(shown: [Signed]) -> List<Text> {
  claim every name: Text {
    result.has(name) == any signed in shown { signed.correction == :name(name) }
  }

  var names = List<Text>()
  for signed in shown.sorted_by(each => each.span.start) {
    if signed.correction is :name(name) { names.push_unique(name) }
  }

  names
}

// What trims pass to this run. One that held another has the last word where both apply, since it
// went by what that one left.
pub fn passed_to(run: Span, deletions: [Deletion]) -> List<Passed> {
  claim every heir in result {
    any deletion in deletions {
      deletion.trim is some(trim)
        and trim.run.overlaps(run)
        and any handed in trim.names { handed.name == heir.name }
    }
  }

  reaching = deletions.filter_map(deletion => {
    trim = try deletion.trim
    part = try trim.run.intersection(run)

    // A run that was added within the trimmed time is no part of the one that was trimmed.
    if deletion.span.contains(part) { none } else { (deletion.id, trim, part) }
  })

  var passed = List<Passed>()
  for (id, trim, part) in reaching {
    overruling =
      reaching.find_last_where(((_, later, _)) => later.run.overlaps(part) and later.held.has(id))
    if overruling is not none { continue }
    for heir in trim.names {
      passed.push_unique(Passed { ..heir, parts: spans.union(heir.parts + [part]) })
    }
  }

  passed
}

// What a trim of this run passes on. That includes the names that don't show, which have to stay
// beaten until the ones ahead of them are undone.
pub fn to_pass_on(run: Span, corrections: [Signed], passed: [Passed]) -> List<Passed> {
  var names = names_on(run, corrections, [])
    .map(signed => { Passed { name: signed.id, given: signed.span, parts: [] } })

  // A name that was given over this run is its own, even if only a trim has brought word of it.
  for heir in passed {
    names.push_unique(if heir.given.overlaps(run) { Passed { ..heir, parts: [] } } else { heir })
  }

  names
}
