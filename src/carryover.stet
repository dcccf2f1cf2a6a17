// The rule of carryover, as plain functions on the steps that one grinder has been through, oldest
// first. Nothing here is saved: panels, labels and traces are worked out afresh from the log.
import ./stock { Allergen, Species }

// Something that a run leaves behind. A lot goes by its id.
pub type Residue = species(Species) | lot(Text) | allergen(Allergen)

pub type Step = run(List<Residue>) | clean_down | voided

// How a step stands to one residue. A run that both used it and followed it has `used` it.
pub type Exposure = used | followed | clear

pub spec fn brings(step: Step, residue: Residue) -> Bool {
  step is :run(residues) and residues.has(residue)
}

// The rule itself: an earlier run brought it, and there has been no clean-down since.
pub spec fn is_carried_to(steps: [Step], at: Int, residue: Residue) -> Bool {
  any source in 0..min(at, steps.size) {
    brings(steps[source], residue)
      and every later in source..min(at, steps.size) { steps[later] is not :clean_down }
  }
}

// Returns what's in the grinder after these steps.
pub fn left_after(steps: [Step]) -> Set<Residue> {
  claim every residue: Residue {
    result.has(residue) == is_carried_to(steps, steps.size, residue)
  }

  var left = Set<Residue>()
  for at, step in steps {
    invariant every residue: Residue { left.has(residue) == is_carried_to(steps, at, residue) }

    match step {
      :run(residues) => for residue in residues { _ = left.add(residue) }
      :clean_down => left = Set()
      :voided => {}
    }
  }

  left
}

// Returns how each step stands to a residue.
pub fn follow(steps: [Step], residue: Residue) -> List<Exposure> {
  claim result.size == steps.size
  claim every at in 0..steps.size { result[at] == exposure_at(steps, at, residue) }

  var exposures = List<Exposure>(), is_in_grinder = false
  for at, step in steps {
    invariant is_in_grinder == is_carried_to(steps, at, residue)

    exposures.push(match step {
      :run(residues) if residues.has(residue) => :used
      :run(_) if is_in_grinder => :followed
      else => :clear
    })

    if exposures[at] is :used { is_in_grinder = true }
    if step is :clean_down { is_in_grinder = false }
  }

  exposures
}

pub spec fn exposure_at(steps: [Step], at: Int, residue: Residue) -> Exposure {
  step = steps.get(at) else return :clear
  if brings(step, residue) { return :used }
  if step is :run(_) and is_carried_to(steps, at, residue) { :followed } else { :clear }
}

// ## What must never happen

// Nothing drops off a grinder's panel unless the grinder is cleaned down.
pub proof fn only_a_clean_down_removes_anything(steps: [Step], at: Size, residue: Residue) {
  require at < steps.size
  claim if left_after(steps[..at]).has(residue) and not left_after(steps[..at + 1]).has(residue) {
    steps[at] is :clean_down
  }
}

// A recall never misses a batch that was ground while the panel showed the lot.
pub proof fn a_trace_misses_no_batch(steps: [Step], at: Size, residue: Residue) {
  require at < steps.size
  claim if steps[at] is :run(_) and left_after(steps[..at]).has(residue) {
    follow(steps, residue)[at] is not :clear
  }
}
