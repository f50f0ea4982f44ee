// Writes the answer to a request.
import ./profile { Profile }
import ./units { metres }

fn row(cells: [Text]) -> Text { cells.map(cell => " {cell}".pad_start(13)).join("") }

pub fn profile_text(profile: Profile) -> Text {
  var text = "{row(["distance", "x", "y", "height"])}\n"
  for sample in profile.samples {
    lengths = [sample.distance, sample.point.x, sample.point.y, sample.ground.height]
    text.add(row(lengths.map(length => "{metres(length)}")))
    text.add(if sample.ground.is_filled { " filled\n" } else { "\n" })
  }

  text + "climb {metres(profile.climb)} descent {metres(profile.descent)}\n"
}

pub fn refusal_text(reason: Str) -> Text { "error: {reason}\n" }
