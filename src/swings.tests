// Each case is also tried upside down and backward, which changes only the signs and the order.
fn check_gains(heights: [Height], noise: Noise, expected: [Int]) {
  sign = each(1, -1)
  var ground: List<Height> = heights.map(height => sign * height)
  var gains = expected.map(gain => sign * gain)
  if each(false, true) {
    ground.reverse()
    gains = gains.reversed().map(gain => -gain)
  }

  expect find(ground, noise).map(swing => swing.gain(ground)) == gains
}

test "small dips and bumps don't end a swing" {
  check_gains([0, 600, 300, 3000, 2200, 2500, 1000], noise: 1000, expected: [3000, -2000])
}

test "exactly the noise is enough" {
  check_gains([0, 500], noise: 500, expected: [500])
  check_gains([0, 499], noise: 500, expected: [])
  check_gains([0, 2000, 1500, 4000], noise: 500, expected: [2000, -500, 2500])
  check_gains([0, 2000, 1501, 4000], noise: 500, expected: [4000])
}

test "a gentle slope counts in full" {
  check_gains([0, 3, 6, 9, 12, 13], noise: 10, expected: [13])
}

test "a drop is measured from the rise's highest sample" {
  check_gains([0, 50, 42, 46, 38, 100], noise: 10, expected: [50, -12, 62])
}

test "a swing runs between its extremes, and not from the first sample or to the last" {
  check_gains([0, 4, -5, 3, 5, 1], noise: 10, expected: [10])
}

test "with no noise, only level ground is left out" {
  check_gains([5, 5, 6, 6, 7, 6, 6, 7, 7], noise: 0, expected: [2, -1, 1])
}

test "ground that stays within the noise has no swings" {
  check_gains([0, 2, -1, 1, 0], noise: 4, expected: [])
  check_gains([7], noise: each(0, 1), expected: [])
  check_gains([], noise: 0, expected: [])
}

test "the largest heights and noise fit" {
  check_gains([-1_000_000_000, 1_000_000_000], noise: 1_000_000, expected: [2_000_000_000])
}
