// Which rows a claim's words name, by any name that they've had. A name counts only as whole words,
// and not inside a row's longer name.
import text_search { fold, Span }
import unicode
import ./comparison { Comparison, EarlierRow }
import ./pairings { Axis, Pairing }
import ./sheet { name_key, Sheet }

// `keys` has those of its names, apart from an earlier one that's now another ordinary row's.
data KnownRow { name: Text, keys: List<Text> }

data EarlierName { name: Text, key: Text }

pub type Roster {
  ordinary: List<KnownRow> = [],
  all_keys: List<Text> = [],  // These are the summaries' too.

  // For each name, the earlier names of all that have been given it. The last of those has it now.
  earlier: Map<(Axis, Text), List<List<EarlierName>>> = Map(),

  // Of the rows that a story was approved with: every name of those that have stopped being
  // ordinary, and the latest name of each one. Both are empty until `recall` is called.
  departed_keys: List<Text> = [],
  approved_keys: Set<Text> = Set(),
}

pub fn Roster.new(numbers: Sheet, made: [Pairing]) -> Roster {
  var roster = Roster {}
  for Pairing { axis, was, now } in made {
    key = name_key(was)
    var names = roster.earlier.get_or_insert((axis, key), []).pop() else []
    names.push(EarlierName { name: was, key })
    roster.earlier.get_or_insert((axis, name_key(now)), []).push(names)
  }

  in_use = Set.of(numbers.rows.filter(row => not row.is_summary).map(row => name_key(row.name)))
  for row in numbers.rows {
    own = roster.keys_of(row.name)
    keys = own.filter(key => key == own[0] or not in_use.has(key))
    roster.all_keys.extend(keys)
    if not row.is_summary { roster.ordinary.push(KnownRow { name: row.name, keys }) }
  }

  roster
}

// Takes in the rows that a story was approved with.
pub fn Roster.recall(edit self, compared: Comparison) {
  ordinary_keys = Set.of(@ordinary.map(row => row.keys[0]))
  for EarlierRow { trace, was_summary } in compared.rows {
    key = trace.key()
    if key is some(it) { _ = @approved_keys.add(it) }
    if not was_summary and not (key is some(it) and ordinary_keys.has(it)) {
      @departed_keys.append(@keys_of(trace.name, depth: trace.depth))
    }
  }
}

pub fn Roster.count_ordinary(self) -> Size { @ordinary.size }

// `depth` is as in a `Trace`.
fn Roster.earlier_names(self, axis: Axis, key: Text, depth: Size = 0) -> [EarlierName] {
  holders = @earlier.get((axis, key)) else return []
  if depth < holders.size { holders[holders.size - 1 - depth] } else { [] }
}

// This name, and then the earlier ones of the same row or column.
pub fn Roster.names_of(self, axis: Axis, name: Str) -> List<Text> {
  [Text(name)] + @earlier_names(axis, name_key(name)).map(it => it.name)
}

fn Roster.keys_of(self, row: Str, depth: Size = 0) -> List<Text> {
  key = name_key(row)
  [key] + @earlier_names(:row, key, depth: depth).map(it => it.key)
}

pub fn Roster.is_named_in(self, words: Str, row: Str) -> Bool {
  @has_any(fold(words), @keys_of(row))
}

// Another ordinary row that's named in the words of a claim about `row`.
pub fn Roster.rival_named_in(self, words: Str, row: Str) -> Text? {
  (text, own) = (fold(words), @keys_of(row))
  rival = try @ordinary.first_where(other => @has_rival(text, other, own))
  rival.name
}

// Whether the words around a claim about `row` name this one of its rivals.
pub fn Roster.names_rival(self, words: Str, row: Str, rival: Str) -> Bool {
  @ordinary.any(other => other.name == rival and @has_rival(fold(words), other, @keys_of(row)))
}

fn Roster.has_rival(self, text: Str, rival: KnownRow, own: [Text]) -> Bool {
  found = rival.keys.filter(key => text.contains(key) and not own.has(key))
  not found.is_empty() and @has_any(text, found, also_known: own + @departed_keys)
}

// Whether the words of a claim about `row` name a rival, and not that row. One that has left is no
// rival of a row that came later, which may be the same one under a name that nobody paired.
pub fn Roster.names_only_rivals(self, words: Str, row: Str) -> Bool {
  (text, own) = (fold(words), @keys_of(row))
  departed: [Text] = if @approved_keys.has(own[0]) { @departed_keys } else { [] }
  if @has_any(text, own, also_known: departed) { return false }
  @has_any(text, departed, also_known: departed) or @rival_named_in(words, row) is not none
}

// Where the words name this row, if they do so once, and name no rival.
pub fn Roster.plain_mention(self, words: Str, row: Str) -> Span? {
  (text, own) = (fold(words), @keys_of(row))
  var found = Map<Int, Text>()
  for key in own {
    for start in @mentions(text, key, own) { found[start] = key }
  }

  [start] = found.keys() else return none

  // Folding changes the sizes of characters.
  span = try text_search.find_all(words, try found.get(start))
    .first_where(it => fold(words[..it.start]).size == start)

  // A tie has the spelling that its words were written with, until it follows a pairing.
  is_as_tied = own.size > 1 or words[span.start..span.end] == row
  if is_as_tied and @rival_named_in(words, row) is none { span } else { none }
}

fn Roster.has_any(self, text: Str, keys: [Text], also_known: [Text] = []) -> Bool {
  keys.any(key => not @mentions(text, key, also_known).is_empty())
}

// Where a name starts in some folded text, apart from in a longer one, as "Baja California" is in
// "Baja California Sur". `also_known` has names that may no longer be in the table.
fn Roster.mentions(self, text: Str, key: Str, also_known: [Text]) -> List<Int> {
  found = starts_as_words(text, key)
  if found.is_empty() { return [] }

  var in_longer = Set<Int>()
  for known in [@all_keys[..], also_known] {
    for longer in known {
      if longer.size <= key.size { continue }
      for offset in starts_as_words(longer, key) {
        for start in starts_as_words(text, longer) { in_longer.add(start + offset) }
      }
    }
  }

  found.filter(start => not in_longer.has(start))
}

fn starts_as_words(text: Str, key: Str) -> List<Int> {
  if key.is_empty() { return [] }
  var found = List<Int>(), from = 0
  while text.bytes[from..].find_bytes(key) is some(skipped) {
    start = from + skipped
    var before = text[..start], after = text[start + key.size..]
    if not is_in_word(before.next_back()) and not is_in_word(after.next_char()) {
      found.push(start)
    }

    from = start + 1
  }

  found
}

fn is_in_word(neighbor: Char?) -> Bool { neighbor is some(char) and unicode.is_word_char(char) }
