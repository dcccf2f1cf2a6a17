// Who may do what. The whole shop shares one log, so anyone who is signed in may read any row, and
// log their own work. The duties here are the head butcher's alone.
import calls
import ./roles { Role }

pub table Duty    | words: Str {
  keep_grinders   | "change the grinders"
  keep_recipes    | "change the recipes and seasonings"
  void            | "void an entry"
  correct         | "correct a run"
  trace           | "trace a lot"
  trace_seasoning | "trace a seasoning"
  flag_lots       | "flag a lot, or lift a query"
  edit_queried    | "edit a lot that has been queried"
  load_sample     | "load the sample shop"
}

// In a mutation, pass `tx.role`, which is the rank that `State.rules` goes by.
pub fn permit(rank: Int, duty: Duty) {
  claim succeeds == (rank >= Role.head_butcher.rank())

  if roles.with_rank(rank) is :cutter {
    fail calls.forbidden("Only the head butcher can {duty.words}.")
  }
}
