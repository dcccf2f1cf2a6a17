// What the server saves, and the rules that it follows. Rows are held in memory, and each change is
// synced to a log on disk before the reply is sent.
import server/members
import server/saved_state
import server/store
import ./entry { Entry, EntryIndexes, Retrace, RetraceIndexes, Signature }
import ./meaning { are_tubs_covered, is_retraced }
import ./retrace_rules { amends_the_log }
import ./roles { Role }
import ./rules
import ./soundness { is_sound }
import ./stock { Lot, LotIndexes, Recipe, Seasoning }

// A form shows the message that follows each `where`.
pub type Name = Text
  where not it.is_blank() and it.char_count() <= 60, "Fill this in, with up to 60 characters."

// The kind of machine, which decides its drawing.
pub table Model | label: Str {
  bench         | "Bench grinder"
  mixer         | "Floor mixer-grinder"
  hand          | "Hand-crank grinder"
}

pub data GrinderDetails { name: Name, model: Model }
pub data Grinder { details: GrinderDetails, is_retired: Bool = false }

pub type Entries = store.Table<Int, Entry, store.InMemory, EntryIndexes>

pub type State {
  pub names: store.Table<Text, Text> = store.Table(),  // by user id
  pub grinders: store.Table<Text, Grinder> = store.Table(),
  pub lots: store.Table<Text, Lot, store.InMemory, LotIndexes> = store.Table(),
  pub seasonings: store.Table<Text, Seasoning> = store.Table(),
  pub recipes: store.Table<Text, Recipe> = store.Table(),
  pub entries: Entries = store.Table(),
  pub retraces: store.Table<Text, Retrace, store.InMemory, RetraceIndexes> = store.Table(),
  pub sold: store.Table<Int, Signature> = store.Table(),  // who marked each tub, by its number
}

pub State is store.Tables

pub fn State.name_of(self, user_id: Str) -> Text { @names.get(user_id) else "" }
pub fn State.next_number(self) -> Int { Int(@entries.size()) + 1 }

pub fn State.is_lot_logged(self, id: Text) -> Bool {
  claim result == any number: Int { @entries.row(number) is some(entry) and entry.names(id) }

  @entries.count_by(it => it.lot, id) > 0
}

pub fn State.is_empty_shop(self) -> Bool {
  @entries.size() == 0
    and @grinders.size() == 0
    and @lots.size() == 0
    and @seasonings.size() == 0
    and @recipes.size() == 0
    and @sold.size() == 0
}

pub const database = saved_state.Database<State>.new()

// People sign in with their name. Their session is in a cookie.
pub const store_options: saved_state.Options = saved_state.Options {
  members: members.Options {
    token_transport: :cookie,
    top_role: Role.head_butcher.rank(),  // so that one who leaves can be disabled by another
  },
}

pub State is saved_state.Stored {
  keeps_members = true
  keeps_jobs = true
  staff_role = Role.head_butcher.rank()  // The lowest rank for an export that takes `Staff`.

  // This runs after every change, whichever mutation, job or sign-up made it. If a rule is broken,
  // nothing is saved. To add a rule, copy one of these, and test it in state.tests.
  fn rules(before: State, after: State, edit tx: saved_state.Tx) {
    // A new table won't compile until it's listed here, as a reminder to give it a rule.
    State {
      names: _,
      grinders: _,
      lots: _,
      seasonings: _,
      recipes: _,
      entries: _,
      retraces,
      sold: _,
    } = after

    kept_log = tx.keeps_rule(
      "an entry is never removed, rewritten or unvoided",
      rules.entries_stay(before, after),
    )
    proved require kept_log

    kept_voids = tx.keeps_rule(
      "only the head butcher voids an entry, and signs for it",
      rules.head_butcher_voids(before, after, tx),
    )
    proved require kept_voids

    kept_signatures = tx.keeps_rule(
      "an entry is signed by whoever saves it, as they do",
      rules.entries_are_signed(before, after, tx),
    )
    proved require kept_signatures

    kept_order = tx.keeps_rule(
      "a new entry goes last, unless it corrects a voided run",
      rules.nothing_is_backdated(before, after, tx),
    )
    proved require kept_order

    kept_retraces = tx.keeps_rule(
      "the record of a retrace is never changed",
      retraces.all_old_rows(before.retraces, _ => false),
    )
    proved require kept_retraces

    kept_causes = tx.keeps_rule(
      "a retrace is only added by the void or the correction that caused it",
      retrace_rules.retraces_have_causes(before, after, tx),
    )
    proved require kept_causes

    kept_marks = tx.keeps_rule(
      "a tub is marked as sold by whoever saves the mark, as they do, and no mark is rewritten",
      rules.marks_are_signed(before, after, tx),
    )
    proved require kept_marks

    kept_sold = tx.keeps_rule(
      "no new run takes from a tub that's marked as sold",
      rules.sold_tubs_are_left_alone(before, after),
    )
    proved require kept_sold

    kept_grinders = tx.keeps_rule(
      "only the head butcher changes a grinder, and nobody removes one",
      rules.grinders_stay(before, after, tx),
    )
    proved require kept_grinders

    kept_lots = tx.keeps_rule(
      "a lot is never removed, nor edited once it's in the log",
      rules.logged_lots_stay(before, after),
    )
    proved require kept_lots

    kept_flags = tx.keeps_rule(
      "only the head butcher flags a lot",
      rules.head_butcher_flags_lots(before, after, tx),
    )
    proved require kept_flags

    kept_recipes = tx.keeps_rule(
      "only the head butcher changes a seasoning or a recipe",
      rules.head_butcher_keeps_recipes(before, after, tx),
    )
    proved require kept_recipes

    kept_allergens = tx.keeps_rule(
      "a seasoning keeps its name and its allergens",
      rules.allergens_stay(before, after),
    )
    proved require kept_allergens

    if not tx.skips_proof {
      proved require if is_sound(before) { is_sound(after) }
      proved require if is_sound(before) and are_tubs_covered(before) { are_tubs_covered(after) }
      proved require if is_sound(before)
          and not before.is_empty_shop()
          and amends_the_log(before, after) {
        is_retraced(before, after)
      }
    }

    // These are checked on every save, and aren't proved.
    tx.guard_rule("a lot isn't booked in twice", rules.lots_are_booked_in_once(before, after))
    tx.guard_rule(
      "only the head butcher adds a name, and nobody changes one",
      rules.names_stay(before, after, tx),
    )

    // This checks what `is_retraced` says, and also that no batch is retraced twice in one save.
    tx.guard_rule(
      "a void or a correction retraces just the batches that it changes",
      retrace_rules.amendments_are_retraced(before, after),
    )
  }

  // These are checked on every save, and on all the rows when a new release starts.
  fn invariants(before: State, after: State, edit checks: saved_state.Checks) {
    checks.guard_rule(
      "an entry's grinder, meat and seasonings exist",
      rules.entries_can_be_traced(before, after),
    )
    checks.guard_rule(
      "entries are numbered without gaps, and none is placed beyond its number",
      rules.entries_are_numbered(before, after),
    )
    checks.guard_rule(
      "runs only take from earlier tubs that stand, and no more than they weigh",
      rules.tubs_cover_what_is_taken(before, after),
    )
  }
}
