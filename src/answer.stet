// Writes the answer to a request, as a table or as one line of JSON.
import json { Json }
import ./profile { Profile, Sample }
import ./units { Metres, metres }

pub type Format = table | json

data Row { distance: Metres, x: Metres, y: Metres, height: Metres, filled: Bool }
data Report is Json { samples: List<Row>, climb: Metres, descent: Metres }
data ErrorReport is Json { error: Text }

fn row_of(sample: Sample) -> Row {
  Row {
    distance: metres(sample.station.distance),
    x: metres(sample.station.point.x),
    y: metres(sample.station.point.y),
    height: metres(sample.ground.height),
    filled: sample.ground.is_filled,
  }
}

spec fn shows(row: Row, sample: Sample) -> Bool {
  row.distance.units == sample.station.distance
    and row.x.units == sample.station.point.x
    and row.y.units == sample.station.point.y
    and row.height.units == sample.ground.height
    and row.filled == sample.ground.is_filled
}

fn report_of(profile: Profile) -> Report {
  claim result.climb.units == profile.climb and result.descent.units == profile.descent
  claim result.samples.size == profile.samples.size
  claim every at, row in result.samples { shows(row, profile.samples[at]) }

  Report {
    samples: profile.samples.map(row_of),
    climb: metres(profile.climb),
    descent: metres(profile.descent),
  }
}

fn columns(cells: [Text]) -> Text { cells.map(cell => " {cell}".pad_start(13)).join("") }

fn Report.table(self) -> Text {
  var text = "{columns(["distance", "x", "y", "height"])}\n"
  for row in @samples {
    text.add(columns(["{row.distance}", "{row.x}", "{row.y}", "{row.height}"]))
    text.add(if row.filled { " filled\n" } else { "\n" })
  }

  text + "climb {@climb} descent {@descent}\n"
}

pub fn profile_text(profile: Profile, format: Format) -> Text {
  report = report_of(profile)
  match format {
    :table => report.table()
    :json => json.encode(report) + "\n"
  }
}

pub fn refusal_text(reason: Str, format: Format) -> Text {
  match format {
    :table => "error: {reason}\n"
    :json => json.encode(ErrorReport { error: reason }) + "\n"
  }
}
