test "numbers are read as agencies print them" {
  expect read_cell(each("12400.5", "12,400.50", " $12,400.5 ", "12400.5 %")) == some(12_400.5)
  expect read_cell(each("-0.25", "−.25", "-$0.25")) == some(-0.25)
}

test "a missing number isn't zero" {
  expect read_cell(each("", "  ", "-", "—", "ND", "n.d.", "N/A")) is none
  expect read_cell("0") == some(0)
}

test "spaces can separate thousands, in threes and without commas" {
  gap = each(" ", "\u{a0}", "\u{2009}", "\u{202f}")
  expect read_cell("126{gap}014{gap}024") == some(126_014_024)
  expect read_cell("1{gap}234.5") == some(1_234.5)
  for text in ["12 4", "1 234,567", "1,234 567", "1234 567", "0 125", "1  234", "1.234 5", "1 .5"] {
    expect read_cell(text.replace(" ", gap)) fails NotANumber {}
  }
}

test "a number can start with one sign" {
  expect read_cell(each("(-) 3.2", "(-)3.2", "(−)\u{a0}3.2%", "(-)$3.2")) == some(-3.2)
  expect read_cell(each("+3.2%", "+ 3.2")) == some(3.2)
  expect read_cell(
    each("(3.2)", "(-)-3.2", "+-3.2", "-+3.2", "(+)3.2", "(-)", "+")
  ) fails NotANumber {}
}

test "a footnote of one letter is dropped, but only from after a number" {
  expect read_cell(each("12.4 p/", "12.4R/", "12.4% e/", "+12.4\u{2009}ñ/")) == some(12.4)
  expect read_cell("(-) 1 234 p/") == some(-1_234)
  for text in [
    "12.4 1/", "p/", "12.4 pr/", "12.4 p/ r/", "12.4 p", "12.4/", "ND p/", "- p/", "3.14159 p/",
  ] {
    expect read_cell(text) fails NotANumber {}
  }
}

test "what an agency withholds is missing, whatever its capitals" {
  expect read_cell(each("NS", "ns", "n.s.", "N.S.", "N/E", "n/e", "C", "c", "*", "...", "…"))
    is none
  expect read_cell(each("**", "..", "NE", "c/")) fails NotANumber {}
}

test "what could be misread is refused" {
  expect read_cell(each("12,4", "0,125", "1.234,5", "1,23,456", ",123", "1 2")) fails NotANumber {}
}

test "what isn't a number is refused" {
  expect read_cell(each("1e3", "--1", "$", "%", ".", "doce", "1.-2")) fails NotANumber {}
}

test "a number that's too long is refused, and not rounded" {
  expect read_cell(
    each("0.12345", "3.14159", "1.23457E+11", "100,000,000,000,000")
  ) fails NotANumber {}
  expect cell_text(read_cell("99999999999999.9999")) == "99,999,999,999,999.9999"
}

test "numbers are written with commas, and with just the decimals asked for" {
  expect written(124_005, 1) == "12,400.5"
  expect written(-5, 2) == "-0.05"
  expect written(0, 1) == "0.0"
  expect written(-123_456, 0) == "-123,456"
}

test "any cell reads back as it was written" (cell: Number?) {
  expect read_cell(cell_text(cell)) == cell
}

test "of all short texts, a number is read just from digits, with at most a plus and a point" {
  symbols: [Str] = ["", "1", ".", "e", "+", "_", "x"]
  ending = "{each(symbols)}{each(symbols)}{each(symbols)}"
  for start in ["", "1", "1.", "1.2"] {
    text = "{start}{ending}"
    unsigned = text.strip_prefix("+") else text[..]
    is_plain = text.has('1')
      and unsigned.bytes.count(it => not it.is_digit()) == if text.has('.') { 1 } else { 0 }
    is_read = (read_cell(text) is not none) catch _ { false }
    expect is_read == is_plain
  }
}
