// Works out the grades and steep stretches of a trail from its samples.
part grade_rules

import ./profile { Sample }
import ./units { Grade, Limit, Spacing }

// A step or a stretch of a trail. `first` and `last` are the indexes of the samples at its ends.
pub data Span { first: Size, last: Size, grade: Grade, is_filled: Bool }

// All that a trail's answer adds to its profile. `lowest` and `highest` are indexes of samples.
pub data Grading {
  steps: List<Span>,
  lowest: Size,
  highest: Size,
  steepest: Span?,
  stretches: List<Span>,
}

fn span(samples: [Sample], first: Size, last: Size) -> Span {
  require first < last < samples.size
  require samples[first].station.distance < samples[last].station.distance
  claim result.first == first and result.last == last and matches_samples(result, samples)

  rise = samples[last].ground.height - samples[first].ground.height
  run = samples[last].station.distance - samples[first].station.distance
  grade = rise.mul_div(1000, run, :half_up) else panic("a height is within 1,000 km of zero")
  is_filled = samples[first..=last].any(sample => sample.ground.is_filled)
  Span { first, last, grade, is_filled }
}

// A multiple that's less than half a spacing from the end is passed over, so that the short step
// after it joins the one before.
fn cuts_trail(distance: Int, length: Int, spacing: Spacing) -> Bool {
  distance % spacing == 0 and length - distance >= spacing.ceil_div(2)
}

fn steps(samples: [Sample], spacing: Spacing) -> List<Span> {
  require samples.size >= 1
  claim are_steps(result, samples, spacing)

  length = samples[samples.size - 1].station.distance
  var steps = List<Span>(), first: Size = 0
  for last in 1..samples.size {
    invariant are_joined(steps) and (steps.last()?.last else 0) == first and first < last
    invariant every at in first + 1..last { not is_cut(samples, at, spacing) }

    if last == samples.size - 1 or cuts_trail(samples[last].station.distance, length, spacing) {
      steps.push(span(samples, first, last))
      first = last
    }
  }

  steps
}

type Slope = steep_up | gentle | steep_down

fn slope_of(step: Span, limit: Limit) -> Slope {
  if step.grade > limit { :steep_up } else if step.grade < -limit { :steep_down } else { :gentle }
}

// Returns each whole run of steep steps that all climb or all descend.
fn stretches(steps: [Span], samples: [Sample], limit: Limit) -> List<Span> {
  proved require are_joined(steps) and every step in steps { matches_samples(step, samples) }
  claim every stretch in result { matches_samples(stretch, samples) }
  claim are_stretches(result, steps, limit)

  proof steps_are_in_order(steps, samples)
  var stretches = List<Span>(), first: Size = 0
  spec var begun = 0  // the index of the step that began this run
  for at, step in steps {
    // The steps since `begun` have this one's slope, and the step before them doesn't.
    invariant 0 <= begun <= at and (begun < steps.size or at == steps.size)
    invariant if at == steps.size { begun == at } else { first == steps[begun].first }
    invariant every other in begun..at {
      slope_of(steps[other], limit) == slope_of(steps[at], limit)
    }

    invariant if 0 < begun < steps.size {
      slope_of(steps[begun - 1], limit) != slope_of(steps[begun], limit)
    }

    // Each earlier run has been dealt with.
    invariant every stretch in stretches {
      matches_samples(stretch, samples)
        and stretch.last <= first
        and is_whole_run(stretch, steps, limit)
    }

    invariant every done in 0..begun { is_reported_rightly(steps[done], stretches, limit) }

    slope = slope_of(step, limit)
    if steps.get(at + 1) is some(next) and slope_of(next, limit) == slope { continue }
    if slope is not :gentle { stretches.push(span(samples, first, step.last)) }
    first = step.last
    spec begun = at + 1
  }

  stretches
}

pub fn Grading.new(samples: [Sample], spacing: Spacing, limit: Limit) -> Grading {
  require samples.size >= 1
  claim is_grading(result, samples, spacing, limit)

  all_steps = steps(samples, spacing)
  proof steps_are_in_order(all_steps, samples)
  Grading {
    lowest: samples.find_min_by(sample => sample.ground.height) else panic("there's a sample"),
    highest: samples.find_max_by(sample => sample.ground.height) else panic("there's a sample"),
    steepest: all_steps.max_by(step => step.grade.abs()),
    stretches: stretches(all_steps, samples, limit),
    steps: all_steps,
  }
}
