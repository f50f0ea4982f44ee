// Says what the climb and the descent should be. None of this runs.
part of totals

// The sum of every rise from one height to the next.
pub spec fn total_rise(heights: [Height]) -> Int {
  if heights.size < 2 { return 0 }
  last = heights.size - 1
  total_rise(heights[..last]) + max(heights[last] - heights[last - 1], 0)
}

pub spec fn net_rise(heights: [Height]) -> Int {
  if heights.is_empty() { return 0 }
  heights[heights.size - 1] - heights[0]
}

spec fn change_over(swing: Swing, heights: [Height]) -> Int {
  (heights.get(swing.last) else 0) - (heights.get(swing.first) else 0)
}

spec fn sum_of_rises(counted: [Swing], heights: [Height]) -> Int {
  counted.sum(swing => max(change_over(swing, heights), 0))
}

spec fn sum_of_falls(counted: [Swing], heights: [Height]) -> Int {
  counted.sum(swing => max(-change_over(swing, heights), 0))
}

// Says that one total is just the sum of what counts, and that the other is too, or is larger by
// less than twice the noise.
spec fn add_up(
  climb: Int,
  descent: Int,
  counted: [Swing],
  heights: [Height],
  noise: Noise,
) -> Bool {
  extra_climb = climb - sum_of_rises(counted, heights)
  extra_descent = descent - sum_of_falls(counted, heights)
  min(extra_climb, extra_descent) == 0 and max(extra_climb, extra_descent) < max(2 * noise, 1)
}

pub spec fn are_totals(climb: Int, descent: Int, heights: [Height], noise: Noise) -> Bool {
  any counted: List<Swing> {
    are_swings(counted, heights, noise) and add_up(climb, descent, counted, heights, noise)
  }
}

pub proof fn noise_never_adds(heights: [Height], noise: Noise) {
  require heights.size >= 1
  claim Totals(heights, noise).climb <= Totals(heights, 0).climb
  claim Totals(heights, noise).descent <= Totals(heights, 0).descent
}

// The ground between two heights rises by at least their difference, and by just that if it never
// turns.
proof fn rise_between(heights: [Height], first: Int, last: Int) {
  require 0 <= first <= last < heights.size
  claim total_rise(heights[..=last])
    >= total_rise(heights[..=first]) + max(heights[last] - heights[first], 0)
  claim if (every at in first..last { heights[at] <= heights[at + 1] })
      or (every at in first..last { heights[at] >= heights[at + 1] }) {
    total_rise(heights[..=last])
      == total_rise(heights[..=first]) + max(heights[last] - heights[first], 0)
  }

  if first < last { rise_between(heights, first, last - 1) }
}

proof fn first_swings_add_up(counted: [Swing], count: Int, heights: [Height], noise: Noise) {
  require are_swings(counted, heights, noise) and 1 <= count <= counted.size
  claim sum_of_rises(counted[..count], heights) - sum_of_falls(counted[..count], heights)
    == heights[counted[count - 1].last] - heights[counted[0].first]
  claim sum_of_rises(counted[..count], heights) + max(heights[counted[0].first] - heights[0], 0)
    <= total_rise(heights[..=counted[count - 1].last])
  claim if noise == 0 {
    sum_of_rises(counted[..count], heights) == total_rise(heights[..=counted[count - 1].last])
  }

  if count > 1 {
    first_swings_add_up(counted, count - 1, heights, noise)
  } else {
    rise_between(heights, 0, counted[0].first)
  }

  rise_between(heights, counted[count - 1].first, counted[count - 1].last)
}

proof fn within_total_rise(counted: [Swing], heights: [Height], noise: Noise) {
  require are_swings(counted, heights, noise) and heights.size >= 1
  claim sum_of_rises(counted, heights) <= total_rise(heights)
  claim sum_of_falls(counted, heights) + net_rise(heights) <= total_rise(heights)
  claim if noise == 0 { sum_of_rises(counted, heights) == total_rise(heights) }
  claim (sum_of_rises(counted, heights) - sum_of_falls(counted, heights) - net_rise(heights)).abs()
    < max(2 * noise, 1)

  if counted.size > 0 { first_swings_add_up(counted, counted.size, heights, noise) }
  rise_between(heights, counted.last()?.last else 0, heights.size - 1)
}
