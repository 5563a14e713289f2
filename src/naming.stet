// Works out a run's names. Each is tied to a stretch of time, so it outlives any regrouping.
import ./entries { Signed }
import ./rules { is_later }
import ./spans { Span }

// Both are names, and some second of the run is under both.
spec fn compete(one: Signed, other: Signed, run: Span) -> Bool {
  (a, b) = (one.correction, other.correction)
  a.change is :name(_)
    and b.change is :name(_)
    and max(run.start, max(a.span.start, b.span.start)) < min(run.end, min(a.span.end, b.span.end))
}

spec fn gives_name(signed: Signed, run: Span, name: Text) -> Bool {
  signed.correction.change == :name(name) and signed.correction.span.overlaps(run)
}

// A name that's later than all its rivals is shown.
pub spec fn loses_no_name(run: Span, names: [Text], corrections: [Signed]) -> Bool {
  every signed in corrections {
    if signed.correction.change is :name(name) and signed.correction.span.overlaps(run) {
      names.has(name) or any rival in corrections {
        rival != signed and compete(signed, rival, run) and not is_later(signed, rival)
      }
    }
  }
}

spec fn is_unbeaten(signed: Signed, run: Span, corrections: [Signed]) -> Bool {
  every rival in corrections {
    not (compete(signed, rival, run) and is_later(rival, signed))
  }
}

pub spec fn has_no_stale_name(run: Span, names: [Text], corrections: [Signed]) -> Bool {
  every name in names {
    any signed in corrections {
      gives_name(signed, run, name) and is_unbeaten(signed, run, corrections)
    }
  }
}

data Label { span: Span, name: Text }

// The names over this run, in order of time, but for those that a later one overlaps. A later name
// elsewhere has no say, or naming one half of a split run would leave the other half with none.
pub fn names_of(run: Span, latest_first: [Signed]) -> List<Text> {
  proved require entries.is_latest_first(latest_first)
  claim loses_no_name(run, result, latest_first), has_no_stale_name(run, result, latest_first)

  var labels = List<Label>(), named = List<Span>()
  for at, signed in latest_first {
    invariant every done in latest_first[..at] {
      if done.correction.change is :name(name) and done.correction.span.overlaps(run) {
        named.has(done.correction.span)
          and ((any label in labels { label.name == name }) or any rival in latest_first {
            rival != done and compete(done, rival, run) and not is_later(done, rival)
          })
      }
    }

    invariant every later in named {
      later.overlaps(run) and any done in latest_first[..at] {
        done.correction.span == later and done.correction.change is :name(_)
      }
    }

    invariant every label in labels {
      any done in latest_first {
        gives_name(done, run, label.name) and is_unbeaten(done, run, latest_first)
      }
    }

    span = signed.correction.span
    if not span.overlaps(run) { continue }
    :name(name) = signed.correction.change else continue
    if not named.any(later => later.overlaps(span)) { labels.push(Label { span, name }) }
    named.push(span)
  }

  in_order_of_time(labels)
}

fn in_order_of_time(labels: [Label]) -> List<Text> {
  claim every label in labels { result.has(label.name) }
  claim every name in result {
    any label in labels { label.name == name }
  }

  var names = List<Text>()
  for label in labels.sorted_by(each => each.span.start) { names.push_unique(label.name) }
  names
}
