// Says what a trail's steps and stretches should be. None of this runs, and none of it calls the
// code that it judges.
part of grades

// Says that the grade is 1000 * rise / run to the nearest whole number, with halves away from zero.
spec fn is_grade(grade: Int, rise: Int, run: Int) -> Bool {
  excess = 2 * (grade * run - 1000 * rise)
  if rise >= 0 { -run < excess <= run } else { -run <= excess < run }
}

// Says that the grade is from end to end, and that the span is filled if any of its samples is.
spec fn matches_samples(span: Span, samples: [Sample]) -> Bool {
  if not (span.first < span.last < samples.size) { return false }
  rise = samples[span.last].ground.height - samples[span.first].ground.height
  run = samples[span.last].station.distance - samples[span.first].station.distance
  is_grade(span.grade, rise, run)
    and span.is_filled == samples[span.first..=span.last].any(sample => sample.ground.is_filled)
}

// Says that the first step begins at the first sample, and each other where the one before ends.
spec fn are_joined(steps: [Span]) -> Bool {
  every at, step in steps {
    step.first == if at == 0 { 0 } else { steps[at - 1].last }
  }
}

// Says that this sample is on a multiple of the spacing, with half a spacing or more still to go.
spec fn is_cut(samples: [Sample], at: Int, spacing: Spacing) -> Bool {
  if not (0 <= at < samples.size) { return false }
  distance = samples[at].station.distance
  distance % spacing == 0 and 2 * (samples[samples.size - 1].station.distance - distance) >= spacing
}

// Says that the step ends at the next cut, or at the trail's end if there's none.
spec fn is_one_step(step: Span, samples: [Sample], spacing: Spacing) -> Bool {
  (step.last == samples.size - 1 or is_cut(samples, step.last, spacing))
    and every at in step.first + 1..step.last { not is_cut(samples, at, spacing) }
}

// Says that the steps run from the first sample to the last.
spec fn are_steps(steps: [Span], samples: [Sample], spacing: Spacing) -> Bool {
  are_joined(steps) and (steps.last()?.last else 0) == samples.size - 1 and every step in steps {
    matches_samples(step, samples) and is_one_step(step, samples, spacing)
  }
}

spec fn covers(stretch: Span, step: Span) -> Bool {
  stretch.first <= step.first and step.last <= stretch.last
}

spec fn is_steep(step: Span, limit: Limit) -> Bool { step.grade > limit or step.grade < -limit }

spec fn are_steep_the_same_way(a: Span, b: Span, limit: Limit) -> Bool {
  (a.grade > limit and b.grade > limit) or (a.grade < -limit and b.grade < -limit)
}

spec fn are_in_order(spans: [Span]) -> Bool {
  every later in 0..spans.size, earlier in 0..later { spans[earlier].last <= spans[later].first }
}

// Says that a steep step is in exactly one stretch, and any other is in none.
spec fn is_reported_rightly(step: Span, stretches: [Span], limit: Limit) -> Bool {
  stretches.count(stretch => covers(stretch, step)) == if is_steep(step, limit) { 1 } else { 0 }
}

// Says that the stretch is made of whole steps, and that it takes in the neighbor of one of them
// exactly if the two are steep the same way.
spec fn is_whole_run(stretch: Span, steps: [Span], limit: Limit) -> Bool {
  (every step in steps {
    covers(stretch, step) or step.last <= stretch.first or stretch.last <= step.first
  })
    and every at in 1..steps.size {
      if covers(stretch, steps[at - 1]) or covers(stretch, steps[at]) {
        (covers(stretch, steps[at - 1]) and covers(stretch, steps[at]))
          == are_steep_the_same_way(steps[at - 1], steps[at], limit)
      }
    }
}

spec fn are_stretches(stretches: [Span], steps: [Span], limit: Limit) -> Bool {
  are_in_order(stretches)
    and (every step in steps { is_reported_rightly(step, stretches, limit) })
    and every stretch in stretches { is_whole_run(stretch, steps, limit) }
}

spec fn is_first_lowest(chosen: Int, samples: [Sample]) -> Bool {
  0 <= chosen < samples.size and every at, sample in samples {
    height = samples[chosen].ground.height
    if at < chosen { sample.ground.height > height } else { sample.ground.height >= height }
  }
}

spec fn is_first_highest(chosen: Int, samples: [Sample]) -> Bool {
  0 <= chosen < samples.size and every at, sample in samples {
    height = samples[chosen].ground.height
    if at < chosen { sample.ground.height < height } else { sample.ground.height <= height }
  }
}

spec fn is_first_steepest(steepest: Span?, steps: [Span]) -> Bool {
  chosen = steepest else return steps.is_empty()
  steps.has(chosen) and every step in steps {
    most = chosen.grade.abs()
    if step.first < chosen.first { step.grade.abs() < most } else { step.grade.abs() <= most }
  }
}

pub spec fn is_grading(
  grading: Grading,
  samples: [Sample],
  spacing: Spacing,
  limit: Limit,
) -> Bool {
  are_steps(grading.steps, samples, spacing)
    and is_first_lowest(grading.lowest, samples)
    and is_first_highest(grading.highest, samples)
    and is_first_steepest(grading.steepest, grading.steps)
    and are_stretches(grading.stretches, grading.steps, limit)
    and every stretch in grading.stretches { matches_samples(stretch, samples) }
}

proof fn steps_are_in_order(steps: [Span], samples: [Sample]) {
  require are_joined(steps) and every step in steps { matches_samples(step, samples) }
  claim are_in_order(steps)

  if steps.size > 0 { steps_are_in_order(steps[..steps.size - 1], samples) }
}
