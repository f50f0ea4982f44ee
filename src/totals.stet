// Adds up a profile's climb and descent, leaving out survey noise.
part total_rules

import ./grid { Height }
import ./swings { Swing, are_swings }
import ./units { Noise }

pub data Totals { climb: Int, descent: Int }

pub fn Totals.new(heights: [Height], noise: Noise) -> Totals {
  require heights.size >= 1
  claim are_totals(result.climb, result.descent, heights, noise)
  claim result.climb - result.descent == net_rise(heights)
  claim 0 <= result.climb <= total_rise(heights) and result.descent >= 0
  claim if noise == 0 { result.climb == total_rise(heights) }

  counted = swings.find(heights, noise)
  proof within_total_rise(counted, heights, noise)
  var climb = 0, descent = 0
  for at, swing in counted {
    invariant climb == sum_of_rises(counted[..at], heights)
    invariant descent == sum_of_falls(counted[..at], heights)

    gain = swing.gain(heights)
    if gain > 0 { climb += gain } else { descent -= gain }
  }

  // Climb minus descent has to be the last height minus the first, so what the ground gains or
  // loses outside the swings can't be left out. The two ends are taken together, since they may
  // cancel.
  remainder = heights[heights.size - 1] - heights[0] - (climb - descent)
  Totals { climb: climb + max(remainder, 0), descent: descent + max(-remainder, 0) }
}
