// Which rows a claim's words name, by any name that they've had.
import text_search { Span }
import ./pairings { Axis, Pairing }
import ./sheet { name_key, Sheet }

// `keys` has those of its names, apart from an earlier one that's now another ordinary row's.
data KnownRow { name: Text, keys: List<Text> }

data EarlierName { name: Text, key: Text }

pub type Roster {
  ordinary: List<KnownRow> = [],
  summary_keys: List<Text> = [],  // None of these is an ordinary row's too.

  // For each name, the earlier names of all that have been given it. The last of those has it now.
  earlier: Map<(Axis, Text), List<List<EarlierName>>> = Map(),
}

pub fn Roster.new(numbers: Sheet, made: [Pairing]) -> Roster {
  var roster = Roster {}
  for Pairing { axis, was, now } in made {
    key = name_key(was)
    var names = roster.earlier.get_or_insert((axis, key), []).pop() else []
    names.push(EarlierName { name: was, key })
    roster.earlier.get_or_insert((axis, name_key(now)), []).push(names)
  }

  in_use = Set.of(numbers.rows.filter(row => not row.is_summary).map(row => name_key(row.name)))
  for row in numbers.rows {
    all_keys = roster.keys_of(row.name)
    keys = all_keys.filter(key => key == all_keys[0] or not in_use.has(key))
    if row.is_summary {
      roster.summary_keys.append(keys)
    } else {
      roster.ordinary.push(KnownRow { name: row.name, keys })
    }
  }

  ordinary_keys = Set.of(roster.ordinary.flat_map(row => row.keys))
  roster.summary_keys.retain(key => not ordinary_keys.has(key))
  roster
}

pub fn Roster.count_ordinary(self) -> Size { @ordinary.size }

fn Roster.earlier_names(self, axis: Axis, key: Text) -> [EarlierName] {
  if @earlier.get((axis, key)) is some([.., last]) { last } else { [] }
}

// This name, and then the earlier ones of the same row or column.
pub fn Roster.names_of(self, axis: Axis, name: Str) -> List<Text> {
  [Text(name)] + @earlier_names(axis, name_key(name)).map(it => it.name)
}

fn Roster.keys_of(self, row: Str) -> List<Text> {
  key = name_key(row)
  [key] + @earlier_names(:row, key).map(it => it.key)
}

// Another ordinary row that's named in the words of a claim about `row`.
pub fn Roster.rival_named_in(self, words: Str, row: Str) -> Text? {
  (text, not_rivals) = (name_key(words), @keys_of(row) + @summary_keys)
  rival = try @ordinary.first_where(other => has_any(text, other.keys, apart_from: not_rivals))
  rival.name
}

pub fn Roster.names_only(self, words: Str, row: Str, and_not: Str) -> Bool {
  (text, named, other) = (name_key(words), @keys_of(row), @keys_of(and_not))
  has_any(text, named, apart_from: other) and not has_any(text, other, apart_from: named)
}

// Where the words name this row, if they do so once, as whole words, and name no rival.
pub fn Roster.plain_mention(self, words: Str, row: Str) -> Span? {
  names = @names_of(:row, row)
  found = names.flat_map(name => {
    text_search.find_all(words, name)
      .filter(it => is_whole(words, it) or words[it.start..it.end] == name)
  })

  // "Coahuila de Zaragoza" is one mention, though it has "Coahuila" in it.
  span = try found.max_by(it => it.end - it.start)
  is_alone = found.all(it => span.start <= it.start and it.end <= span.end)

  // A tie has the spelling that its words were written with, until it follows a pairing.
  is_as_tied = names.size > 1 or words[span.start..span.end] == row
  key = name_key(words[span.start..span.end])
  is_its_own = has_any(name_key(words), [key], apart_from: @summary_keys.filter(it => it != key))
  is_plain = is_whole(words, span) and is_alone and is_as_tied and is_its_own
  if is_plain and @rival_named_in(words, row) is none { span } else { none }
}

fn is_whole(words: [u8], span: Span) -> Bool {
  not is_in_word(words[..span.start].last()) and not is_in_word(words[span.end..].first())
}

fn is_in_word(neighbor: u8?) -> Bool {
  neighbor is some('a'..='z' | 'A'..='Z' | '0'..='9' | 0x80..=0xff)
}

// "Baja California Sur" doesn't have "Baja California", apart from in that longer name.
fn has_any(text: Str, names: [Text], apart_from: [Text]) -> Bool {
  names.any(name => {
    if not text.contains(name) or apart_from.has(name) { return false }
    var parts: List<Text> = [text]
    for longer in apart_from.filter(it => it.contains(name)).sorted_by(it => -it.size) {
      parts = parts.flat_map(part => part.split_text(longer).list().map(it => Text(it)))
    }

    parts.any(part => part.contains(name))
  })
}
