import ./grid { Ground, Height }
import ./route { Station }
import ./units { Point }

// Takes each sample's distance and height. Those at the distances in `filled` are filled.
fn samples_at(rows: [(Int, Height)], filled: [Int] = []) -> List<Sample> {
  rows.map(((distance, height)) => Sample {
    station: Station { distance, point: Point { x: 0, y: 0 }, waypoint: none },
    ground: Ground { height, is_filled: filled.has(distance) },
  })
}

fn outline(spans: [Span]) -> List<(Int, Int, Grade)> {
  spans.map(span => (Int(span.first), Int(span.last), span.grade))
}

fn grade_of(rise: Height, run: Int) -> Grade { span(samples_at([(0, 0), (run, rise)]), 0, 1).grade }

test "a grade is rounded with halves away from zero" {
  sign = each(1, -1)
  expect grade_of(sign * 1004, 10_000) == sign * 100
  expect grade_of(sign * 1005, 10_000) == sign * 101
  expect grade_of(sign * 4, 10_000) == 0
}

test "the sharpest and the longest steps have grades" {
  expect steps(samples_at([(0, 1_000_000_000), (1, -1_000_000_000)]), 1)[0].grade
    == -2_000_000_000_000
  expect grade_of(1_000_000_000, Int.max_value()) == 0
}

test "a waypoint between multiples doesn't cut a step" {
  samples = samples_at([(0, 0), (10, 2), (11, 50), (20, 1)])
  expect outline(steps(samples, 10)) == [(0, 1, 200), (1, 3, -100)]
}

test "a last step joins the one before only if it's shorter than half the spacing" {
  expect outline(steps(samples_at([(0, 0), (10, 1), (14, 7)]), 10)) == [(0, 2, 500)]
  expect outline(steps(samples_at([(0, 0), (10, 1), (15, 2)]), 10)) == [(0, 1, 100), (1, 2, 200)]
  expect steps(samples_at([(0, 0), (11, 0), (16, 0)]), 11).size == 1
  expect steps(samples_at([(0, 0), (11, 0), (17, 0)]), 11).size == 2
}

test "a short trail is one step, and one of no length has none" {
  expect outline(steps(samples_at([(0, 0), (4, 1)]), each(10, Int.max_value()))) == [(0, 1, 250)]
  expect steps(samples_at([(0, 0)]), 10).is_empty()
}

test "a step is filled if either end is, or a sample between them" {
  rows: List<(Int, Height)> = [(0, 0), (10, 0), (15, 0), (20, 0), (30, 0)]
  expect steps(samples_at(rows, filled: [10]), 10).map(step => step.is_filled)
    == [true, true, false]
  expect steps(samples_at(rows, filled: [15]), 10).map(step => step.is_filled)
    == [false, true, false]
}

// The samples are a metre apart, so each millimetre of rise is a tenth of a percent.
fn stretches_over(heights: [Height], limit: Limit, filled: [Int] = []) -> List<Span> {
  samples = samples_at(List.filled_by(heights.size, at => (1000 * at, heights[at])), filled)
  stretches(steps(samples, 1000), samples, limit)
}

test "a step at the limit isn't steep" {
  expect stretches_over([0, 100, 0], limit: 100).is_empty()
  expect outline(stretches_over([0, 100, 0], limit: 99)) == [(0, 1, 100), (1, 2, -100)]
}

test "a stretch ends at a gentle step or a turn, and its grade is from end to end" {
  expect outline(stretches_over([0, 200, 350, 450, 600, 400, 100], limit: 100))
    == [(0, 2, 175), (3, 4, 150), (4, 6, -250)]
}

test "level ground isn't steep, even with a limit of nothing" {
  expect outline(stretches_over([5, 5, 6, 6], limit: 0)) == [(1, 2, 1)]
}

test "a stretch is filled only if one of its own samples is" {
  at = each(0..6)
  [stretch] = stretches_over([0, 0, 50, 100, 150, 150], 10, [1000 * at]) else panic("one stretch")
  expect stretch.is_filled == (1 <= at <= 4)
}

type Rise = Int where -3 <= it <= 3
type Low = Int where 0 <= it <= 3

test "every steep step is in exactly one stretch, and no other is" (rises: List<Rise>, limit: Low) {
  heights = List<Height>.filled_by(rises.size + 1, at => rises[..at].sum(rise => Int(rise)))
  found = stretches_over(heights, limit)
  for at, rise in rises {
    expected = if rise.abs() > limit { 1 } else { 0 }
    expect found.count(stretch => stretch.first <= at < stretch.last) == expected
  }
}

test "ties for lowest, highest and steepest go to the first" {
  grading = Grading(samples_at([(0, 5), (10, 8), (20, 2), (30, 8), (40, 2)]), 10, 10_000)
  expect grading.lowest == 2 and grading.highest == 1
  expect grading.steepest == Span { first: 1, last: 2, grade: -600, is_filled: false }
}

test "the steepest step is chosen by its rounded grade" {
  grading = Grading(samples_at([(0, 0), (10_000, 996), (20_000, 2000)]), 10_000, 0)
  expect grading.steepest?.first == 0
}

test "a trail of no length has no steepest step" {
  expect Grading(samples_at([(0, 7)]), 10, 0)
    == Grading { steps: [], lowest: 0, highest: 0, steepest: none, stretches: [] }
}
