// What the server saves, and the rules that it follows. Rows are held in memory, and each change is
// synced to a log on disk before the reply is sent.
import server/members
import server/saved_state
import server/store
import ./entry { Entry, EntryIndexes, Retrace, RetraceIndexes }
import ./roles { Role }
import ./stock { Lot, LotIndexes, Recipe, Seasoning }

// A form shows the message that follows each `where`.
pub type Name = Text
  where not it.is_blank() and it.char_count() <= 60, "Fill this in, with up to 60 characters."

// The kind of machine, which decides its drawing.
pub table Model | label: Str {
  bench         | "Bench grinder"
  mixer         | "Floor mixer-grinder"
  hand          | "Hand-crank grinder"
}

pub data GrinderDetails { name: Name, model: Model }
pub data Grinder { details: GrinderDetails, is_retired: Bool = false }

pub type State {
  pub names: store.Table<Text, Text> = store.Table(),  // by user id
  pub grinders: store.Table<Text, Grinder> = store.Table(),
  pub lots: store.Table<Text, Lot, store.InMemory, LotIndexes> = store.Table(),
  pub seasonings: store.Table<Text, Seasoning> = store.Table(),
  pub recipes: store.Table<Text, Recipe> = store.Table(),
  pub entries: store.Table<Int, Entry, store.InMemory, EntryIndexes> = store.Table(),
  pub retraces: store.Table<Text, Retrace, store.InMemory, RetraceIndexes> = store.Table(),
}

pub State is store.Tables

pub fn State.name_of(self, user_id: Str) -> Text { @names.get(user_id) else "" }
pub fn State.next_number(self) -> Int { Int(@entries.size()) + 1 }
pub fn State.is_lot_logged(self, id: Text) -> Bool { @entries.count_by(it => it.lot, id) > 0 }

pub fn State.is_empty_shop(self) -> Bool {
  @entries.size() == 0
    and @grinders.size() == 0
    and @lots.size() == 0
    and @seasonings.size() == 0
    and @recipes.size() == 0
}

pub const database = saved_state.Database<State>.new()

// People sign in with their name. Their session is in a cookie.
pub const store_options: saved_state.Options = saved_state.Options {
  members: members.Options {
    token_transport: :cookie,
    top_role: Role.head_butcher.rank(),  // so that one who leaves can be disabled by another
  },
}

pub State is saved_state.Stored {
  keeps_members = true
  keeps_jobs = true
  staff_role = Role.head_butcher.rank()  // The lowest rank for an export that takes `Staff`.

  // This runs after every change, whichever mutation, job or sign-up made it. If a rule is broken,
  // nothing is saved. To add a rule, copy one of these, and test it in state.tests.
  fn rules(before: State, after: State, edit tx: saved_state.Tx) {
    // A new table won't compile until it's listed here. Give it a rule, or write `name: _`.
    State { names, grinders, lots, seasonings, recipes, entries, retraces } = after

    is_head_butcher = tx.role >= Role.head_butcher.rank()

    // Entries are signed by id, so a change of name would rewrite them.
    names_are_fixed =
      names.all_changes(before.names, (_, old_name, _) => is_head_butcher and old_name is none)
    tx.guard_rule("only the head butcher adds a name, and nobody changes one", names_are_fixed)

    head_keeps_grinders = grinders.all_changes(
      before.grinders,
      (_, _, grinder) => is_head_butcher and grinder is not none,
    )
    kept_grinders = tx.keeps_rule(
      "only the head butcher changes a grinder, and nobody removes one",
      head_keeps_grinders,
    )
    proved require kept_grinders

    lots_stay = lots.all_changes(before.lots, (id, old_lot, new_lot) => {
      was = old_lot else return true
      new_lot is some(now) and (now.details == was.details or not before.is_lot_logged(id))
    })

    kept_lots = tx.keeps_rule("a lot is never removed, nor edited once it's in the log", lots_stay)
    proved require kept_lots

    head_keeps_recipes = seasonings.all_changes(before.seasonings, (_, _, _) => is_head_butcher)
      and recipes.all_changes(before.recipes, (_, _, _) => is_head_butcher)
    kept_recipes =
      tx.keeps_rule("only the head butcher changes a seasoning or a recipe", head_keeps_recipes)
    proved require kept_recipes

    allergens_stay = seasonings.all_changes(before.seasonings, (_, old_row, new_row) => {
      was = old_row else return true
      new_row is some(now)
        and now.name == was.name
        and was.allergens.all(it => now.allergens.has(it))
    })

    kept_allergens = tx.keeps_rule("a seasoning keeps its name and its allergens", allergens_stay)
    proved require kept_allergens

    log_stays = entries.all_changes(before.entries, (_, old_entry, new_entry) => {
      was = old_entry else return true
      new_entry is some(now) and (now == was or Entry { ..now, void: none } == was)
    })

    kept_log = tx.keeps_rule("an entry is never removed, rewritten or unvoided", log_stays)
    proved require kept_log

    head_voids = entries.all_new_values(
      before.entries,
      it => it.void,
      void => {
        signed = void?.signed else return true
        is_head_butcher and signed.user_id == tx.user_id and signed.at == tx.now
      },
    )
    kept_voids = tx.keeps_rule("only the head butcher voids an entry, and signs for it", head_voids)
    proved require kept_voids

    retraces_stay = retraces.all_old_rows(before.retraces, _ => false)
    kept_retraces = tx.keeps_rule("the record of a retrace is never changed", retraces_stay)
    proved require kept_retraces

    is_signed = entries.all_new_values(
      before.entries,
      it => it.signed,
      it => it.user_id == tx.user_id and it.at == tx.now,
    )
    is_the_sample = is_head_butcher and before.is_empty_shop()
    kept_signatures = tx.keeps_rule(
      "an entry is signed by whoever saves it, as they do",
      is_signed or is_the_sample,
    )
    proved require kept_signatures

    goes_last = entries.all_changes(before.entries, (number, old_entry, new_entry) => {
      (none, some(added)) = (old_entry, new_entry) else return true
      if added.corrects is some(corrects) {
        is_head_butcher and entries.get(corrects.number) is some(wrong) and added.replaces(wrong)
      } else {
        number > before.entries.size() and added.place == number
      }
    })

    kept_order = tx.keeps_rule("a new entry goes last, unless it corrects a voided run", goes_last)
    proved require kept_order
  }
}
