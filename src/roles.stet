// Each account has one role, which is saved as its rank (`user.role`).

pub table Role | label: Str {
  cutter       | "Cutter"
  head_butcher | "Head butcher"
}

// The gap is for roles that are added later, since a saved rank can't change its meaning.
pub table Role.rank(self) -> Int {
  :cutter       => 0
  :head_butcher => 5
}

pub fn with_rank(rank: Int) -> Role {
  if rank >= Role.head_butcher.rank() { :head_butcher } else { :cutter }
}
