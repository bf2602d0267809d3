// Which rows a claim's words name, by any name that they've had. A name counts only as whole words,
// and not inside a row's longer name.
import text_search { fold, Span }
import unicode
import ./comparison { Comparison, EarlierRow }
import ./pairings { Axis, Pairing }
import ./sheet { name_key, Sheet }

// `keys` has those of its names, apart from an earlier one that's now another ordinary row's.
data KnownRow { name: Text, keys: List<Text> }

data EarlierName { name: Text, key: Text }

pub type Roster {
  ordinary: List<KnownRow> = [],
  all_keys: List<Text> = [],  // These are the summaries' too.

  // For each name, the earlier names of all that have been given it. The last of those has it now.
  earlier: Map<(Axis, Text), List<List<EarlierName>>> = Map(),
}

pub fn Roster.new(numbers: Sheet, made: [Pairing]) -> Roster {
  var roster = Roster {}
  for Pairing { axis, was, now } in made {
    key = name_key(was)
    var names = roster.earlier.get_or_insert((axis, key), []).pop() else []
    names.push(EarlierName { name: was, key })
    roster.earlier.get_or_insert((axis, name_key(now)), []).push(names)
  }

  in_use = Set.of(numbers.rows.filter(row => not row.is_summary).map(row => name_key(row.name)))
  for row in numbers.rows {
    own = roster.keys_of(row.name)
    keys = own.filter(key => key == own[0] or not in_use.has(key))
    roster.all_keys.extend(keys)
    if not row.is_summary { roster.ordinary.push(KnownRow { name: row.name, keys }) }
  }

  roster
}

pub fn Roster.count_ordinary(self) -> Size { @ordinary.size }

// `depth` is as in a `Trace`.
fn Roster.earlier_names(self, axis: Axis, key: Text, depth: Size = 0) -> [EarlierName] {
  holders = @earlier.get((axis, key)) else return []
  if depth < holders.size { holders[holders.size - 1 - depth] } else { [] }
}

// This name, and then the earlier ones of the same row or column.
pub fn Roster.names_of(self, axis: Axis, name: Str) -> List<Text> {
  [Text(name)] + @earlier_names(axis, name_key(name)).map(it => it.name)
}

fn Roster.keys_of(self, row: Str, depth: Size = 0) -> List<Text> {
  key = name_key(row)
  [key] + @earlier_names(:row, key, depth: depth).map(it => it.key)
}

// ## What a claim's words name

// The words of a claim about one row, which is their own. Any other ordinary row is a rival. `text`
// is the words folded, as a key is, and `own` has the keys of that row's names, the latest first.
pub type ClaimWords { roster: read Roster, written: Str, row: Str, text: Text, own: List<Text> }

pub fn Roster.claim_about(self, row: Str, words: Str) -> ClaimWords {
  ClaimWords { roster: self, written: words, row, text: fold(words), own: @keys_of(row) }
}

pub fn ClaimWords.name_own_row(self) -> Bool { @roster.has_any(@text, @own) }

// This is stricter, for when a draft relies on the answer. In other capitals or accents a name may
// be just a word, as "pan" is beside PAN, so the words also need one of the row's names letter for
// letter. That test can use `contains`, since it only narrows the test of whole words.
pub fn ClaimWords.spell_own_row(self) -> Bool {
  @roster.names_of(:row, @row).any(name => @written.contains(name)) and @name_own_row()
}

// The first rival that they name, in the table's order. `only` asks about just one of them. A
// `departed` row is never the answer, but its name still hides a shorter one.
pub fn ClaimWords.rival(self, only: Str? = none, departed: Departed = Departed {}) -> Text? {
  also_known = @own + departed.keys
  rival = try @roster.ordinary.first_where(other => {
    if only is some(name) and other.name != name { return false }
    found = other.keys.filter(key => @text.contains(key) and not @own.has(key))
    not found.is_empty() and @roster.has_any(@text, found, also_known: also_known)
  })

  rival.name
}

// Where they name their own row, if they do so once, and name no rival.
pub fn ClaimWords.plain_mention(self) -> Span? {
  var found = Map<Int, Text>()
  for key in @own {
    for start in @roster.mentions(@text, key, @own) { found[start] = key }
  }

  [start] = found.keys() else return none

  // Folding changes the sizes of characters.
  span = try text_search.find_all(@written, try found.get(start))
    .first_where(it => fold(@written[..it.start]).size == start)

  // A tie has the spelling that its words were written with, until it follows a pairing.
  is_as_tied = @own.size > 1 or @written[span.start..span.end] == @row
  if is_as_tied and @rival() is none { span } else { none }
}

// ## Rivals that have left

// `keys` has every name of the rows that were ordinary when a story was approved, and no longer
// are. They only count as rivals of the `contemporaries`, which were in the table with them. A row
// that came later may be one of them, under a name that nobody paired.
pub type Departed { keys: List<Text> = [], contemporaries: Set<Text> = Set() }

pub fn Roster.departed(self, compared: Comparison) -> Departed {
  if compared.lost_row is none { return Departed {} }

  var departed = Departed {}
  ordinary_keys = Set.of(@ordinary.map(row => row.keys[0]))
  for EarlierRow { trace, was_summary } in compared.rows {
    if trace.key() is some(key) {
      _ = departed.contemporaries.add(key)
      if ordinary_keys.has(key) { continue }
    }

    if not was_summary {
      departed.keys.append(@keys_of(trace.name, depth: trace.depth))
    }
  }

  departed
}

// Whether they name a rival, even one that has left, and don't name their own row.
pub fn ClaimWords.name_only_rivals(self, departed: Departed) -> Bool {
  gone: [Text] = if departed.contemporaries.has(@own[0]) { departed.keys } else { [] }
  if @roster.has_any(@text, @own, also_known: gone) { return false }
  @roster.has_any(@text, gone, also_known: gone) or @rival(departed: departed) is not none
}

// ## Finding a name

fn Roster.has_any(self, text: Str, keys: [Text], also_known: [Text] = []) -> Bool {
  keys.any(key => not @mentions(text, key, also_known).is_empty())
}

// Where a name starts in some folded text, apart from in a longer one, as "Baja California" is in
// "Baja California Sur". `also_known` has names that may no longer be in the table.
fn Roster.mentions(self, text: Str, key: Str, also_known: [Text]) -> List<Int> {
  found = starts_as_words(text, key)
  if found.is_empty() { return [] }

  var in_longer = Set<Int>()
  for known in [@all_keys[..], also_known] {
    for longer in known {
      if longer.size <= key.size { continue }
      for offset in starts_as_words(longer, key) {
        for start in starts_as_words(text, longer) { in_longer.add(start + offset) }
      }
    }
  }

  found.filter(start => not in_longer.has(start))
}

fn starts_as_words(text: Str, key: Str) -> List<Int> {
  if key.is_empty() { return [] }
  var found = List<Int>(), from = 0
  while text.bytes[from..].find_bytes(key) is some(skipped) {
    start = from + skipped
    var before = text[..start], after = text[start + key.size..]
    if not is_in_word(before.next_back()) and not is_in_word(after.next_char()) {
      found.push(start)
    }

    from = start + 1
  }

  found
}

fn is_in_word(neighbor: Char?) -> Bool { neighbor is some(char) and unicode.is_word_char(char) }
