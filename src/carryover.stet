// The rule of carryover, as plain functions on the steps that one grinder has been through, oldest
// first. Nothing here is saved: panels, labels and traces are worked out afresh from the log.
import ./stock { Allergen, Species }

// Something that a run leaves behind. A lot goes by its id.
pub type Residue = species(Species) | lot(Text) | allergen(Allergen)

// A panel follows what each run leaves behind, and a trace follows its ingredients.
pub type Step<T> = run(List<T>) | clean_down | voided

// How a step stands to one residue. A run that both used it and followed it has `used` it.
pub type Exposure = used | followed | clear

pub spec fn brings<T: Key + Copy>(step: Step<T>, residue: T) -> Bool {
  step is :run(residues) and residues.has(residue)
}

// The rule itself: an earlier run brought it, and there has been no clean-down since.
pub spec fn is_carried_to<T: Key + Copy>(steps: [Step<T>], at: Int, residue: T) -> Bool {
  any source in 0..min(at, steps.size) {
    brings(steps[source], residue)
      and every later in source..min(at, steps.size) { steps[later] is not :clean_down }
  }
}

// Returns what's in the grinder after these steps.
pub fn left_after<T: Key + Copy>(steps: [Step<T>]) -> Set<T> {
  claim every residue: T {
    result.has(residue) == is_carried_to(steps, steps.size, residue)
  }

  var left = Set<T>()
  for at, step in steps {
    invariant every residue: T { left.has(residue) == is_carried_to(steps, at, residue) }

    match step {
      :run(residues) => for residue in residues { _ = left.add(residue) }
      :clean_down => left = Set()
      :voided => {}
    }
  }

  left
}

// Returns how each step stands to a residue.
pub fn follow<T: Key + Copy>(steps: [Step<T>], residue: T) -> List<Exposure> {
  claim result.size == steps.size
  claim every at in 0..steps.size { result[at] == exposure_at(steps, at, residue) }

  var exposures = List<Exposure>(), is_in_grinder = false
  for at, step in steps {
    invariant is_in_grinder == is_carried_to(steps, at, residue)

    exposures.push(match step {
      :run(residues) if residues.has(residue) => :used
      :run(_) if is_in_grinder => :followed
      else => :clear
    })

    if exposures[at] is :used { is_in_grinder = true }
    if step is :clean_down { is_in_grinder = false }
  }

  exposures
}

pub spec fn exposure_at<T: Key + Copy>(steps: [Step<T>], at: Int, residue: T) -> Exposure {
  step = steps.get(at) else return :clear
  if brings(step, residue) { return :used }
  if step is :run(_) and is_carried_to(steps, at, residue) { :followed } else { :clear }
}

// ## What must never happen

// Nothing drops off a grinder's panel unless the grinder is cleaned down.
pub proof fn only_a_clean_down_removes_anything<T: Key + Copy>(
  steps: [Step<T>],
  at: Size,
  residue: T,
) {
  require at < steps.size
  claim if left_after(steps[..at]).has(residue) and not left_after(steps[..at + 1]).has(residue) {
    steps[at] is :clean_down
  }
}

// A recall never misses a batch that was ground while the panel showed the lot.
pub proof fn a_trace_misses_no_batch<T: Key + Copy>(steps: [Step<T>], at: Size, residue: T) {
  require at < steps.size
  claim if steps[at] is :run(_) and left_after(steps[..at]).has(residue) {
    follow(steps, residue)[at] is not :clear
  }
}
