// Finds the rises and falls that are too large to be survey noise.
part swing_rules

import ./grid { Height }
import ./units { Noise }

// A rise or a fall that counts. `first` and `last` are the indexes of the heights at its ends.
pub data Swing { first: Size, last: Size }

// This is negative for a fall.
pub fn Swing.gain(self, heights: [Height]) -> Int { heights[@last] - heights[@first] }

// Level ground is neither a rise nor a fall, even where there's no noise.
fn counts(change: Int, noise: Noise) -> Bool { change > 0 and change >= noise }

// Returns the first swing, as far as the height that makes it count.
fn first_swing(heights: [Height], noise: Noise) -> Swing? {
  claim match result {
    some(swing) => is_swing(swing, heights, noise) and begins_in_full(swing, heights, noise)
    none => are_swings([], heights, noise)
  }

  var lowest: Size = 0, highest: Size = 0
  for at, height in heights {
    invariant every seen in 0..at { heights[lowest] <= heights[seen] <= heights[highest] }

    if counts(height - heights[lowest], noise) { return Swing { first: lowest, last: at } }
    if counts(heights[highest] - height, noise) { return Swing { first: highest, last: at } }
    if height < heights[lowest] { lowest = at }
    if height > heights[highest] { highest = at }
  }

  none
}

// Rises and falls take turns, and each begins where the one before ends.
pub fn find(heights: [Height], noise: Noise) -> List<Swing> {
  claim are_swings(result, heights, noise)

  var swings = List<Swing>()
  var swing = first_swing(heights, noise) else return swings
  for at in swing.last + 1..heights.size {
    invariant swing.last < at and is_swing(swing, heights, noise)
    invariant stays_near(heights, swing.last, at, swing.last, swing.first, noise)
    invariant are_joined(swings, heights, noise)
    invariant if swings.last() is some(before) { follows(swing, before, heights) }
    invariant begins_in_full(swings.first() else swing, heights, noise)

    change = heights[at] - heights[swing.last]
    progress = if swing.gain(heights) > 0 { change } else { -change }
    if progress > 0 {
      swing.last = at
    } else if counts(-progress, noise) {
      swings.push(swing)
      swing = Swing { first: swing.last, last: at }
    }
  }

  swings.push(swing)
  swings
}
