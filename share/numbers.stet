// Reading and writing numbers as they're written in Mexico, such as 12,400.5.
import unicode
import ./meaning { in_threes, spelled }
import ./sheet { Amount, Number }

pub data NotANumber {}

// What agencies print where they have no number.
const symbols_for_missing: [Str] = [
  "", "-", "–", "—", "nd", "n/d", "n.d.", "na", "n/a", "n.a.", "ns", "n.s.", "n/e", "c", "*", "...",
  "…",
]

const signs: [Str] = ["-", "(-)", "+"]

// Returns none for a missing number. It may have a "$" before it or a "%" after it, and then a
// footnote.
pub fn read_cell(typed: Str) -> Number? {
  text = typed.replace("−", "-").replace("\u{a0}", " ").trim().lower_ascii()
  if symbols_for_missing.has(text) { return none }

  signed = without_footnote(text) else text
  lead = signs.first_where(it => signed.starts_with(it)) else ""
  (sign, unsigned) = (if lead.has('-') { "-" } else { "" }, signed[lead.size..])
  digits = (unsigned.strip_prefix("$") else unsigned.strip_suffix("%") else unsigned).trim()
  (grouped, fraction) = digits.cut('.')
  whole = with_commas_for_spaces(grouped)
  if not is_whole_part(whole) or not digits.bytes.any(byte => byte.is_digit()) {
    fail NotANumber {}
  }

  if not (fraction else "").bytes.all(byte => byte.is_digit()) { fail NotANumber {} }
  amount = Amount.read("{sign}0{whole.replace(",", "")}.{fraction else "0"}")
    else fail NotANumber {}
  Number.of(amount) else fail NotANumber {}
}

// A footnote is one letter and a slash, as in "12.4 p/". This is none if the text ends otherwise.
fn without_footnote(text: Str) -> Text? {
  var rest = try text.strip_suffix("/")
  if not unicode.is_letter(try rest.next_back()) { return none }
  unicode.split_suffix_where(rest, is_gap).0
}

fn is_gap(char: Char) -> Bool { char is ' ' | '\u{2009}' | '\u{202f}' }

// With both, as in "1 234,567", the comma is probably a decimal one.
fn with_commas_for_spaces(grouped: Str) -> Text {
  var text = ""
  for char in grouped.chars {
    text.push_char(if is_gap(char) { ',' } else { char })
  }

  if grouped.has(',') and text != grouped { fail NotANumber {} }
  text
}

// A comma has to separate thousands. "12,4" and "0,125" probably have a decimal comma, and reading
// them as 124 and 125 would be far off.
fn is_whole_part(text: Str) -> Bool {
  if not text.bytes.all(byte => byte.is_digit() or byte == ',') { return false }
  (first, some(rest)) = text.cut(',') else return true
  1 <= first.size <= 3 and first[0] != '0' and rest.split(',').list().all(group => group.size == 3)
}

// Where each number in some prose starts and ends.
pub fn spans_of_numbers(text: [u8]) -> List<(Int, Int)> {
  var found = List<(Int, Int)>()
  for at, byte in text {
    if not byte.is_digit() { continue }
    if found.last() is some((_, end)) and text[end..at] is [] | [','] | ['.'] {
      found[found.size - 1].1 = at + 1
    } else {
      found.push((start_of_number(text[..at]), at + 1))
    }
  }

  found
}

pub fn numbers_in(text: Str) -> List<Text> {
  spans_of_numbers(text).map(((start, end)) => text.bytes[start..end].utf8_lossy())
}

const leads: [Str] = ["-.", "−.", "-", "−", "."]
const word_openers: [Str] = [" ", "\u{a0}", "\t", "\n", "(", "[", "$", "\"", "“", "«", "—"]

// A minus or a point only begins a number at the start of a word, so "10-12" has no sign.
fn start_of_number(before_digits: [u8]) -> Int {
  for lead in leads {
    rest = before_digits.strip_suffix(lead) else continue
    if rest.is_empty() or word_openers.any(opener => rest.ends_with(opener)) { return rest.size }
  }

  before_digits.size
}

// Whether readers would see a digit right against whatever stands between these two texts.
pub fn has_digit_beside(before: Str, after: Str) -> Bool {
  var left = unicode.split_suffix_where(before, is_invisible).0
  var right = unicode.split_prefix_where(after, is_invisible).1
  [left.next_back(), right.next_char()].any(it => it is some(char) and unicode.is_digit(char))
}

// Pasted text can have characters that take no room, such as a zero-width space.
fn is_invisible(char: Char) -> Bool {
  unicode.is_default_ignorable(char)
    or (unicode.char_width(char) == 0 and char is not ('\t' | '\n' | '\r'))
}

// Writes `units` with its last `places` digits after the point, so 124005 and 1 give 12,400.5.
pub fn written(units: i128, places: Size) -> Text {
  claim result == spelled(units, places)

  digits = "{units.abs()}".pad_start(places + 1, '0')
  whole_digits = digits.size - places
  var text = if units < 0 { "-" } else { "" }
  proof ascii_has_a_byte_for_each_character(signed_decimal(units.abs()))
  prove digits == zero_padded(units.abs(), places + 1)
  spec whole = text + in_threes(digits.bytes[..whole_digits])
  for at, digit in digits.bytes {
    invariant if at <= whole_digits {
      text
          + (if 0 < at < whole_digits and (whole_digits - at) % 3 == 0 { "," } else { "" })
          + in_threes(digits.bytes[at..whole_digits])
        == whole
    } else {
      text == whole + "." + digits.bytes[whole_digits..at]
    }

    if at == whole_digits { text.add(".") }
    if 0 < at < whole_digits and (whole_digits - at) % 3 == 0 { text.add(",") }
    text.push_char(Char(digit))
  }

  text
}

proof fn ascii_has_a_byte_for_each_character(text: [u8]) {
  require every byte in text { byte < 128 }
  claim text.char_count() == text.size

  if text.size > 0 { ascii_has_a_byte_for_each_character(text[..text.size - 1]) }
}

// Writes a count of ten-thousandths with no more decimals than it needs.
pub fn in_full(units: i128) -> Text {
  var digits = units, places: Size = 4
  while places > 0 and digits % 10 == 0 {
    digits /= 10
    places -= 1
  }

  written(digits, places)
}

// A missing number is blank.
pub fn cell_text(cell: Number?) -> Text { in_full(cell?.units else return "") }
