// Writes the answer to a trail, which adds its grades to what a line's answer has.
part of answer

data TrailRow { sample: Flat<Row>, grade: Percent?, waypoint: Int? }
data Extreme { height: Metres, at: Metres, filled: Bool }
data Section { grade: Percent, from: Metres, to: Metres, filled: Bool }

data TrailReport {
  samples: List<TrailRow>,
  lowest: Extreme,
  highest: Extreme,
  steepest: Section?,
  steep: List<Section>,
  climb: Metres,
  descent: Metres,
}

TrailRow is Json { writes_null = true }
TrailReport is Json { writes_null = true }

fn trail_rows(samples: [Sample], steps: [Span]) -> List<TrailRow> {
  var rows = samples.map(sample => {
    TrailRow { sample: Flat(row_of(sample)), grade: none, waypoint: sample.station.waypoint }
  })

  for step in steps { rows[step.last].grade = Percent.units(step.grade) }
  rows
}

fn extreme_of(sample: Sample) -> Extreme {
  row = row_of(sample)
  Extreme { height: row.height, at: row.distance, filled: row.filled }
}

fn section_of(span: Span, samples: [Sample]) -> Section {
  Section {
    grade: Percent.units(span.grade),
    from: metres(samples[span.first].station.distance),
    to: metres(samples[span.last].station.distance),
    filled: span.is_filled,
  }
}

fn trail_report_of(profile: Profile, grading: Grading) -> TrailReport {
  TrailReport {
    samples: trail_rows(profile.samples, grading.steps),
    lowest: extreme_of(profile.samples[grading.lowest]),
    highest: extreme_of(profile.samples[grading.highest]),
    steepest: grading.steepest.map(step => section_of(step, profile.samples)),
    steep: grading.stretches.map(stretch => section_of(stretch, profile.samples)),
    climb: metres(profile.climb),
    descent: metres(profile.descent),
  }
}

fn TrailRow.line(self) -> Text {
  grade = if @grade is some(known) { "{known}" } else { "-" }
  waypoint = if @waypoint is some(number) { " waypoint {number}" } else { "" }
  "{@sample.value.cells()}{columns([grade])}{mark(@sample.value.filled)}{waypoint}\n"
}

fn Extreme.line(self, label: Str) -> Text { "{label} {@height} at {@at}{mark(@filled)}\n" }

fn Section.line(self, label: Str) -> Text {
  "{label} {@grade} from {@from} to {@to}{mark(@filled)}\n"
}

fn TrailReport.table(self) -> Text {
  var text = "{headings()}{columns(["grade"])}\n"
  for row in @samples { text.add(row.line()) }
  text.add(@lowest.line("lowest"))
  text.add(@highest.line("highest"))
  if @steepest is some(step) { text.add(step.line("steepest")) }
  for stretch in @steep { text.add(stretch.line("steep")) }
  text + totals(@climb, @descent)
}
