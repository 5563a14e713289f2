// Prints a runner's weeks, the runs in each, the source behind every stretch, and who changed what.
import ./clock
import ./entries { Fact }
import ./ledger { Listed }
import ./runs { Run }
import ./spans { Span }
import ./timeline { Stretch, Timeline }
import ./weeks

pub fn lines(runner: Str, merged: Timeline) -> List<Text> {
  if merged.stretches.is_empty() { return ["{runner}: no runs"] }
  by_week = runs.group(merged).group_by(run => weeks.monday_of(run.span.start))
  var out = List<Text>()
  for monday, meters in weeks.totals(merged.stretches) {
    out.push("{runner}, week of {clock.date(monday)}: {distance(meters)}")
    for run in by_week.get(monday) else continue {
      out.push(heading(run))
      out.append(stretch_lines(run))
    }
  }

  out
}

pub fn distance(meters: Int) -> Text { "{meters.with_commas()} m" }

fn heading(run: Run) -> Text {
  var line = "  {clock.dated(run.span)} {distance(run.meters()).pad_start(9)}"
  if not run.names.is_empty() { line.add("  {run.names.join(" + ")}") }

  shares = weeks.totals(run.stretches).values()
  if shares.size > 1 { line.add("  ({distance(shares[0])} of it in this week)") }
  if run.is_arriving { line.add("  (still arriving)") }
  line
}

// Stretches that follow on from one another, from one source and for one reason.
data Row { span: Span, meters: Int, first: Stretch }

fn rows(run: Run) -> List<Row> {
  var found = List<Row>()
  for stretch in run.stretches {
    if edit found.last() is some(row) and row.is_continued_by(stretch) {
      row.span = row.span.hull(stretch.span)
      row.meters += stretch.meters()
    } else {
      found.push(Row { span: stretch.span, meters: stretch.meters(), first: stretch })
    }
  }

  found
}

fn Row.is_continued_by(self, next: Stretch) -> Bool {
  @span.end == next.span.start
    and @first.source == next.source
    and @first.chosen_by == next.chosen_by
}

fn stretch_lines(run: Run) -> List<Text> {
  midnight = clock.midnight_before(run.span.start)
  var out = List<Text>(), reached = run.span.start
  for row in rows(run) {
    if reached < row.span.start {
      gap = Span { start: reached, end: row.span.start }
      out.push(columns(clock.times_since(midnight, gap), "", "(paused)"))
    }

    out.push(
      columns(clock.times_since(midnight, row.span), distance(row.meters), origin(row.first))
    )
    reached = row.span.end
  }

  out
}

// Lines up with the times and the distance in a run's heading.
fn columns(times: Str, meters: Str, source: Str) -> Text {
  "{" ".repeat(13)}{times} {meters.pad_start(9)}  {source}"
}

fn origin(stretch: Stretch) -> Text {
  device = stretch.source.device
  match stretch.source.kind {
    :recorded(_) if stretch.chosen_by is some(chooser) => "{device}, preferred on {chooser}"
    :recorded(_) => device
    :added(_, _) => "added by hand on {device}"
    :entered => "entered by hand on {device}"
  }
}

pub fn change_lines(changes: [Listed]) -> List<Text> {
  if changes.is_empty() { return ["  none"] }
  changes.map(change_line)
}

fn change_line(listed: Listed) -> Text {
  what = describe(listed.entry.fact)
  var line = "  {clock.dated(listed.span)}  {listed.entry.author} {listed.number}: {what}"
  if listed.undone_by is some(device) { line.add("  (undone on {device})") }
  line
}

fn describe(change: Fact) -> Text {
  match change {
    :added(_, piece, _) => "added {distance(piece.meters)}"
    :deleted(_, _) => "deleted"
    :corrected(_, _, correction) => match correction {
      :prefer(device) => "preferred {device}"
      :distance(meters) => "entered {distance(meters)}"
      :name(name) => "named \"{name}\""
    }
    :recorded(_, _, _, _) | :undone(_) => panic("only changes are listed")
  }
}
