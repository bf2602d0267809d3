// Decides which of a typed table's rows are summaries.
//
// That usually goes by a row's name, since a paste can move the names from row to row. But retyping
// a summary's name mustn't add it to every total, so that *pins* the row: it's then a summary
// whatever its name, even a blank or another row's, until it's pasted over or made ordinary.
import ../../share/pairings { Pairing }
import ../../share/sheet { name_key, Sheet }
import ./typed_sheet { TypedRow }

// All that's remembered of what the person has done. Nothing outside this file looks inside it.
pub type SummaryChoices {
  pinned: Set<Int> = Set(),         // by the row's id
  chosen: Map<Text, Bool> = Map(),  // by the name's key
}

pub fn SummaryChoices.new() -> SummaryChoices { SummaryChoices {} }

const usual_names: [Str] = ["nacional", "total", "total nacional", "estados unidos mexicanos"]

// Whether each row is a summary, in a table that would replace `base`. The first of these that has
// an answer wins:
// 1. The row is pinned.
// 2. The person has chosen, for its name.
// 3. `base` has a row with its name.
// 4. Its name is paired with an old one, which is looked up by 2 and 3.
// 5. It has one of the usual names, or else it's ordinary.
pub fn SummaryChoices.decide(
  self,
  rows: [TypedRow],
  base: Sheet?,
  paired: [Pairing],
) -> List<Bool> {
  saved = Map.of(base?.rows else [], row => (name_key(row.name), row.is_summary))
  var inherited = Map<Text, Bool>()
  for Pairing { was, now, .. } in paired.filter(it => it.axis is :row) {
    key = name_key(was)
    is_summary = @chosen.get(key) else saved.get(key) else panic("a lost row is in the base")
    _ = inherited.get_or_insert(name_key(now), is_summary)
  }

  rows.map(row => {
    if @pinned.has(row.id) { return true }
    key = name_key(row.name)
    @chosen.get(key) else saved.get(key) else inherited.get(key) else usual_names.has(key)
  })
}

pub fn SummaryChoices.choose(edit self, row: TypedRow, is_summary: Bool) {
  if not is_summary { _ = @pinned.swap_remove(row.id) }
  if not row.name.is_blank() { @chosen[name_key(row.name)] = is_summary }
}

// Pins each row that was a summary `before` a change, and wouldn't be one `after` it.
pub fn SummaryChoices.pin(edit self, rows: [TypedRow], before: [Bool], after: [Bool]) {
  for at, row in rows {
    if before[at] and not after[at] { _ = @pinned.add(row.id) }
  }
}

// The rows with these ids are about to be pasted over or removed. A pinned one's name may turn up
// in another row, so that name is remembered as a summary's, unless it's blank or shared.
pub fn SummaryChoices.unpin(edit self, rows: [TypedRow], ids: [Int]) {
  for row in rows {
    if not (@pinned.has(row.id) and ids.has(row.id)) { continue }
    _ = @pinned.swap_remove(row.id)
    key = name_key(row.name)
    is_its_own = not row.name.is_blank() and rows.count(it => name_key(it.name) == key) == 1
    if is_its_own { @chosen[key] = true }
  }
}
