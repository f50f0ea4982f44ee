// Adds up a profile's climb and descent, leaving out survey noise.
import ./grid { Height }
import ./swings
import ./units { Noise }

pub data Totals { climb: Int, descent: Int }

pub fn Totals.new(heights: [Height], noise: Noise) -> Totals {
  require heights.size >= 1

  var climb = 0, descent = 0
  for swing in swings.find(heights, noise) {
    gain = swing.gain(heights)
    if gain > 0 { climb += gain } else { descent -= gain }
  }

  // Climb minus descent has to be the last height minus the first, so what the ground gains or
  // loses outside the swings can't be left out. The two ends are taken together, since they may
  // cancel.
  remainder = heights[heights.size - 1] - heights[0] - (climb - descent)
  Totals { climb: climb + max(remainder, 0), descent: descent + max(-remainder, 0) }
}
