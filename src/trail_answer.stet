// Writes the answer to a trail, which adds its grades to what a line's answer has.
part of answer

data TrailRow { sample: Flat<Row>, grade: Percent?, waypoint: Int? }
data Extreme { height: Metres, at: Metres, filled: Bool }

// A Span as it's written, with distances in place of its samples' indexes.
data SpanReport { grade: Percent, from: Metres, to: Metres, filled: Bool }

data TrailReport {
  samples: List<TrailRow>,
  lowest: Extreme,
  highest: Extreme,
  steepest: SpanReport?,
  steep: List<SpanReport>,
  climb: Metres,
  descent: Metres,
}

TrailRow is Json { writes_null = true }
TrailReport is Json { writes_null = true }

// Says that a row has the grade of a step that ends at its sample, or none if no step does.
spec fn shows_grade(row: TrailRow, at: Int, steps: [Span]) -> Bool {
  grade = row.grade else return every step in steps { step.last != at }
  any step in steps { step.last == at and step.grade == grade.units }
}

spec fn shows_all(rows: [TrailRow], samples: [Sample], steps: [Span]) -> Bool {
  rows.size == samples.size and every at, row in rows {
    shows(row.sample.value, samples[at])
      and row.waypoint == samples[at].station.waypoint
      and shows_grade(row, at, steps)
  }
}

spec fn shows_extreme(extreme: Extreme, sample: Sample) -> Bool {
  extreme.height.units == sample.ground.height
    and extreme.at.units == sample.station.distance
    and extreme.filled == sample.ground.is_filled
}

spec fn shows_span(report: SpanReport, span: Span, samples: [Sample]) -> Bool {
  report.grade.units == span.grade
    and report.from.units == samples.get(span.first)?.station.distance
    and report.to.units == samples.get(span.last)?.station.distance
    and report.filled == span.is_filled
}

fn trail_rows(samples: [Sample], steps: [Span]) -> List<TrailRow> {
  claim shows_all(result, samples, steps)

  var rows = samples.map(sample => {
    TrailRow { sample: Flat(row_of(sample)), grade: none, waypoint: sample.station.waypoint }
  })

  for step in steps { rows[step.last].grade = Percent.units(step.grade) }

  rows
}

fn extreme_of(sample: Sample) -> Extreme {
  row = row_of(sample)
  Extreme { height: row.height, at: row.distance, filled: row.filled }
}

fn span_report_of(span: Span, samples: [Sample]) -> SpanReport {
  SpanReport {
    grade: Percent.units(span.grade),
    from: metres(samples[span.first].station.distance),
    to: metres(samples[span.last].station.distance),
    filled: span.is_filled,
  }
}

fn trail_report_of(profile: Profile, grading: Grading) -> TrailReport {
  claim result.climb.units == profile.climb and result.descent.units == profile.descent
  claim shows_all(result.samples, profile.samples, grading.steps)
  claim shows_extreme(result.lowest, profile.samples[grading.lowest])
  claim shows_extreme(result.highest, profile.samples[grading.highest])
  claim match grading.steepest {
    some(step) => result.steepest is some(report) and shows_span(report, step, profile.samples)
    none => result.steepest is none
  }

  claim result.steep.size == grading.stretches.size
  claim every at, report in result.steep {
    shows_span(report, grading.stretches[at], profile.samples)
  }

  TrailReport {
    samples: trail_rows(profile.samples, grading.steps),
    lowest: extreme_of(profile.samples[grading.lowest]),
    highest: extreme_of(profile.samples[grading.highest]),
    steepest: grading.steepest.map(step => span_report_of(step, profile.samples)),
    steep: grading.stretches.map(stretch => span_report_of(stretch, profile.samples)),
    climb: metres(profile.climb),
    descent: metres(profile.descent),
  }
}

fn TrailRow.line(self) -> Text {
  grade = if @grade is some(known) { "{known}" } else { "-" }
  waypoint = if @waypoint is some(number) { " waypoint {number}" } else { "" }
  "{@sample.value.columns()}{in_columns([grade])}{mark(@sample.value.filled)}{waypoint}\n"
}

fn Extreme.line(self, label: Str) -> Text { "{label} {@height} at {@at}{mark(@filled)}\n" }

fn SpanReport.line(self, label: Str) -> Text {
  "{label} {@grade} from {@from} to {@to}{mark(@filled)}\n"
}

fn TrailReport.table(self) -> Text {
  var text = "{headings()}{in_columns(["grade"])}\n"
  for row in @samples { text.add(row.line()) }
  text.add(@lowest.line("lowest"))
  text.add(@highest.line("highest"))
  if @steepest is some(step) { text.add(step.line("steepest")) }
  for stretch in @steep { text.add(stretch.line("steep")) }
  text + totals(@climb, @descent)
}

pub fn trail_text(profile: Profile, grading: Grading, format: Format) -> Text {
  match format {
    :table => trail_report_of(profile, grading).table()
    :json => json.encode(trail_report_of(profile, grading)) + "\n"
  }
}
