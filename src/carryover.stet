// The rule of carryover, as plain functions on the steps that one grinder has been through, oldest
// first. Nothing here is saved: panels, labels and traces are worked out afresh from the log.
import ./stock { Allergen, Species }

// Something that a run leaves behind. A lot goes by its id.
pub type Residue = species(Species) | lot(Text) | allergen(Allergen)

pub type Step<T> = run(List<T>) | clean_down | voided

// What a batch is made with comes only by tub. What it picks up may come through a grinder too.
pub type Route = by_tub | any_way

// How a batch stands to an ingredient. One that both used it and followed it has `used` it.
pub type Exposure = used | followed | clear

pub spec fn brings<T: Key + Copy>(step: Step<T>, residue: T) -> Bool {
  step is :run(residues) and residues.has(residue)
}

// The rule itself: an earlier run brought it, and there has been no clean-down since.
pub spec fn is_carried_to<T: Key + Copy>(steps: [Step<T>], at: Int, residue: T) -> Bool {
  any source in 0..min(at, steps.size) {
    brings(steps[source], residue)
      and every later in source..min(at, steps.size) { steps[later] is not :clean_down }
  }
}

// Returns what's in the grinder after these steps.
pub fn left_after<T: Key + Copy>(steps: [Step<T>]) -> Set<T> {
  claim every residue: T {
    result.has(residue) == is_carried_to(steps, steps.size, residue)
  }

  var left = Set<T>()
  for at, step in steps {
    invariant every residue: T { left.has(residue) == is_carried_to(steps, at, residue) }

    match step {
      :run(residues) => for residue in residues { _ = left.add(residue) }
      :clean_down => left = Set()
      :voided => {}
    }
  }

  left
}

// ## What must never happen

// Nothing drops off a grinder's panel unless the grinder is cleaned down.
pub proof fn only_a_clean_down_removes_anything<T: Key + Copy>(
  steps: [Step<T>],
  at: Size,
  residue: T,
) {
  require at < steps.size
  claim if left_after(steps[..at]).has(residue) and not left_after(steps[..at + 1]).has(residue) {
    steps[at] is :clean_down
  }
}
