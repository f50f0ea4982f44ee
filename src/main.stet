// profile [--json] [--noise METRES] FOLDER
//
// Loads the folder's tiles once, and then answers each request on standard input.
import cli
import grants
import io
import system
import ./answer { Format }
import ./grades { Grading, is_grading }
import ./profile
import ./region { Region, matches_module }
import ./request { Request }
import ./tiles
import ./units { Metres, Noise, metres }

const refused_exit_code = 1
const no_region_exit_code = 2
const stream_exit_code = 3

type NoiseOption = Metres where 0 <= it <= 1000, "must be from 0 to 1000"

// Cuts terrain profiles across the .asc tiles in FOLDER. Reads one request from each line of
// standard input, in metres, for a line or for a trail of two or more waypoints:
//   X1 Y1 X2 Y2 SPACING
//   trail SPACING LIMIT X1 Y1 X2 Y2 ...
// LIMIT is the steepest grade that you accept, in percent.
data Options {
  folder: cli.File,
  json: Bool,              // answer each request with one line of JSON
  noise: NoiseOption = 0,  // leave smaller rises and falls out of climb and descent
}

Options is cli.Cli { folder as "FOLDER", noise as "--noise METRES" }

type Refusal { reason: Text }

fn answer_request(line: [u8], region: Region, noise: Noise, format: Format) -> Text {
  // These, and the closure's claim, tie what `cut` and `Grading` promise to this request, to the
  // module and to the answer that's written.
  claim before profile.cut(asked, grid, _, _) {
    request.parse(line) == asked and grid == region.grid
  }

  claim before answer.line_text(cut, _) {
    profile.cut returned cut and cut.noise == noise and request.parse(line).kind is :line
  }

  claim before answer.trail_text(cut, grading, _) {
    profile.cut returned cut
      and cut.noise == noise
      and request.parse(line).kind is :trail(limit)
      and is_grading(grading, cut.samples, request.parse(line).spacing, limit)
  }

  claim if succeeds {
    answer.line_text returned result or answer.trail_text returned result
  }

  claim if fails { request.parse failed _ or profile.cut failed _ }

  asked = request.parse(line)
  cut = profile.cut(asked, region.grid, noise, cells => {
    claim if succeeds { matches_module(result, cells) }

    region.look_up(cells)
  })

  // A long route takes much memory, so it's dropped before the answer is written.
  Request { spacing, kind, .. } = take asked
  match kind {
    :line => answer.line_text(cut, format)
    :trail(limit) => answer.trail_text(cut, Grading(cut.samples, spacing, limit), format)
  }
}

fn answer_or_refuse(line: [u8], region: Region, noise: Noise, format: Format) -> Text {
  answer_request(line, region, noise, format) catch e {
    reason = match e {
      tiles.Unavailable(problem) => problem.reason
      request.BadRequest(mistake) => "{mistake.message}"
      profile.CutError(:no_ground(at)) =>
        "there's no elevation data at {metres(at.x)} {metres(at.y)}"
      profile.CutError(:too_many_samples(count)) =>
        "that would take {count} samples, and the most is {profile.max_samples}"
    }

    fail Refusal { reason }
  }
}

// Answers until the input ends, and returns whether every request was accepted.
fn serve(region: Region, noise: Noise, format: Format) -> Bool {
  var accepted_all = true
  io.each_stdin_line(line => {
    if line.trim().is_empty() { return }
    text = answer_or_refuse(line, region, noise, format) catch refusal {
      accepted_all = false
      answer.refusal_text(refusal.reason, format)
    }

    io.write_stdout(text)
  })

  accepted_all
}

fn main() -> u8 {
  options = cli.read<Options>("profile") catch e { return cli.report(e) }
  region = Region.load(grants.readable(options.folder.path())) catch e {
    return io.report(no_region_exit_code, "profile: {system.unquoted_line(e.reason)}")
  }

  Log.line("profile: ready, with {region.tile_count} of the folder's tiles")
  format: Format = if options.json { :json } else { :table }
  accepted_all = serve(region, options.noise.units, format) catch e {
    return io.report(stream_exit_code, "profile: {e}")
  }

  if accepted_all { 0 } else { refused_exit_code }
}
