// Says which rises and falls count. None of this runs, and none of it calls the code that it
// judges.
part of swings

// Heights are whole millimetres, so with no noise, the least that counts is one.
spec fn least(noise: Noise) -> Int { max(noise, 1) }

// Says that between these two indexes, the ground never drops by enough to count.
spec fn never_falls(heights: [Height], first: Int, last: Int, noise: Noise) -> Bool {
  0 <= first and last < heights.size and every later in first..=last, earlier in first..later {
    heights[earlier] - heights[later] < least(noise)
  }
}

spec fn never_rises(heights: [Height], first: Int, last: Int, noise: Noise) -> Bool {
  0 <= first and last < heights.size and every later in first..=last, earlier in first..later {
    heights[later] - heights[earlier] < least(noise)
  }
}

// Says that the swing gains enough, from its lowest height to its highest, and that no drop ends it
// sooner.
spec fn is_rise(swing: Swing, heights: [Height], noise: Noise) -> Bool {
  Swing { first, last } = swing
  first < last < heights.size
    and heights[last] - heights[first] >= least(noise)
    and (every at in first..=last { heights[first] <= heights[at] <= heights[last] })
    and never_falls(heights, first, last, noise)
}

spec fn is_fall(swing: Swing, heights: [Height], noise: Noise) -> Bool {
  Swing { first, last } = swing
  first < last < heights.size
    and heights[first] - heights[last] >= least(noise)
    and (every at in first..=last { heights[last] <= heights[at] <= heights[first] })
    and never_rises(heights, first, last, noise)
}

spec fn is_swing(swing: Swing, heights: [Height], noise: Noise) -> Bool {
  is_rise(swing, heights, noise) or is_fall(swing, heights, noise)
}

// `end` and `other` are a swing's two ends. Says that the ground in `from..to` neither takes the
// swing beyond `end`, nor turns back from there by enough to count.
spec fn stays_near(
  heights: [Height],
  from: Int,
  to: Int,
  end: Int,
  other: Int,
  noise: Noise,
) -> Bool {
  0 <= from
    and to <= heights.size
    and 0 <= end < heights.size
    and 0 <= other < heights.size
    and every at in from..to {
      if heights[end] > heights[other] {
        0 <= heights[end] - heights[at] < least(noise)
      } else {
        0 <= heights[at] - heights[end] < least(noise)
      }
    }
}

// Says that nothing before this swing counts, or would add to it.
spec fn begins_in_full(swing: Swing, heights: [Height], noise: Noise) -> Bool {
  stays_near(heights, 0, swing.first, swing.first, swing.last, noise)
}

// Says that one begins where the other ends, and goes the other way.
spec fn follows(next: Swing, swing: Swing, heights: [Height]) -> Bool {
  next.first == swing.last
    and swing.first < swing.last < next.last < heights.size
    and (heights[swing.last] > heights[swing.first]) != (heights[next.last] > heights[next.first])
}

spec fn are_joined(swings: [Swing], heights: [Height], noise: Noise) -> Bool {
  (every swing in swings { is_swing(swing, heights, noise) })
    and every at in 1..swings.size { follows(swings[at], swings[at - 1], heights) }
}

// Says that these are all the rises and falls that count, each in full.
pub spec fn are_swings(swings: [Swing], heights: [Height], noise: Noise) -> Bool {
  if swings.is_empty() {
    return every a in 0..heights.size, b in 0..heights.size {
      heights[a] - heights[b] < least(noise)
    }
  }

  closing = swings[swings.size - 1]
  are_joined(swings, heights, noise)
    and begins_in_full(swings[0], heights, noise)
    and stays_near(heights, closing.last, heights.size, closing.last, closing.first, noise)
}
