// No two grinders, seasonings, recipes or people may have names that read the same.
import server/store
import ../share/spelling

// A row that's being saved again doesn't count against itself, so pass its `own_id`.
pub fn is_taken<Row: Copy + Owned>(
  rows: store.Table<Text, Row>,
  name: Str,
  name_of: fn(Row) -> Text,
  own_id: Text? = none,
) -> Bool {
  key = spelling.key(name)
  rows.all().to_list().any(((id, row)) => id != own_id and spelling.key(name_of(row)) == key)
}
