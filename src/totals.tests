// Each case is also tried upside down and backward, either of which swaps the totals.
fn check_totals(heights: [Height], noise: Noise, climb: Int, descent: Int) {
  swapped = Totals { climb: descent, descent: climb }
  expect Totals(heights, noise) == Totals { climb, descent }
  expect Totals(heights.reversed(), noise) == swapped
  expect Totals(heights.map(height => Height(-height)), noise) == swapped
}

test "small dips and bumps add to neither total" {
  heights: List<Height> = [0, 600, 300, 3000, 2200, 2500, 1000]
  check_totals(heights, noise: 1000, climb: 3000, descent: 2000)
  check_totals(heights, noise: 0, climb: 3600, descent: 2600)
  check_totals([0, 200, -100, 100, 0], noise: 500, climb: 0, descent: 0)
  check_totals([7], noise: each(0, 500), climb: 0, descent: 0)
}

test "ground that stays within the noise still shows the difference between its ends" {
  check_totals([0, 400], noise: 1000, climb: 400, descent: 0)
  check_totals([0, 600, -300, 400], noise: 1000, climb: 400, descent: 0)
}

test "a wiggle at an end is added, and takes nothing from a rise that counts" {
  check_totals([0, 3000, 2600], noise: 1000, climb: 3000, descent: 400)
  check_totals([0, -999, 3000, 2001], noise: 1000, climb: 3999, descent: 1998)
}

test "wiggles at the two ends add only what doesn't cancel" {
  check_totals([0, -300, 5000, 2000, 2300], noise: 1000, climb: 5300, descent: 3000)
  check_totals([0, -300, 5000, 2000, 2400], noise: 1000, climb: 5400, descent: 3000)
}

// These are small, so that heights often tie or differ by exactly the noise.
type Low = Int where -6 <= it <= 6
type Slight = Int where 0 <= it <= 6

test "more noise never gives larger totals, and the way back swaps them" (
  first: Low,
  rest: List<Low>,
  noise: Slight,
) {
  heights = ([first] + rest).map(low => Height(low))
  Totals { climb, descent } = Totals(heights, noise)
  check_totals(heights, noise, climb, descent)
  expect climb - descent == heights[rest.size] - first

  noisier = Totals(heights, noise + 1)
  expect noisier.climb <= climb and noisier.descent <= descent
}
