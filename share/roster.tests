import ./pairings { row_pairing }
import ./sheet { homes_of, Name }

fn states() -> Roster {
  numbers = homes_of(
    [
      ("Coahuila de Zaragoza", 1),
      ("Edomex", 1),
      ("CDMX", 1),
      ("Nacional", 3),
      ("Valle de México", 2),
    ],
    ["Nacional", "Valle de México"],
  )

  Roster(numbers, [
    row_pairing("COAHUILA", "Coahuila de Zaragoza"),
    row_pairing("México", "Edomex"),
    row_pairing("Distrito Federal", "Ciudad de México"),
    row_pairing("Ciudad de México", "CDMX"),
  ])
}

test "a rival is known by any name that it has had, and a summary is no rival" {
  (words, row, rival) = each(
    ("Coahuila supera al Distrito Federal", "Coahuila de Zaragoza", "CDMX"),
    ("Coahuila supera a México", "Coahuila de Zaragoza", "Edomex"),
    ("Coahuila supera al Valle de México", "Coahuila de Zaragoza", ""),
    ("Coahuila encabeza a nivel nacional", "Coahuila de Zaragoza", ""),
    ("Ciudad de México encabeza", "CDMX", ""),
  )

  expect (states().claim_about(row, words).rival() else "") == rival
}

test "a row is plainly named by any one of its names, but not by two, or by a summary's" {
  (words, row, mention) = each(
    ("Gana Coahuila", "Coahuila de Zaragoza", "Coahuila"),
    ("Gana Coahuila de Zaragoza", "Coahuila de Zaragoza", "Coahuila de Zaragoza"),
    ("Gana el Distrito Federal", "CDMX", "Distrito Federal"),
    ("Gana CDMX, antes Distrito Federal", "CDMX", ""),
    ("Gana en el Valle de México", "Edomex", ""),
  )

  expect (states().claim_about(row, words).plain_mention().map(it => Text(words[it.start..it.end]))
      else "")
    == mention
}

test "a name that has passed to another row is that row's, except in a claim about the first" {
  numbers = homes_of([("Edomex", 1), ("México", 2), ("Jalisco", 3)])
  roster = Roster(numbers, [row_pairing("México", "Edomex")])
  expect roster.claim_about(each("Edomex", "México"), "Gana México").rival() is none
  expect roster.claim_about("Jalisco", "Gana México").rival() == "México"
}

test "an ordinary row's earlier name is still a rival's, though a summary has it, or had it" {
  (summary, later) = each(("México", 0), ("Nacional", 1))
  made: List<Pairing> = [row_pairing("México", "Edomex"), row_pairing("México", "Nacional")]
  numbers = homes_of([("Edomex", 1), ("Jalisco", 2), (Name(summary), 3)], [summary])
  roster = Roster(numbers, made[..1 + later])
  expect roster.claim_about("Jalisco", "Jalisco supera a México").rival() == "Edomex"
  expect roster.claim_about("Jalisco", "Jalisco supera a México").plain_mention() is none
  expect roster.claim_about("Edomex", "Gana México").rival() is none
}

test "a pairing that's undone still leaves an earlier name" {
  made: List<Pairing> = [row_pairing("Coahuila", "Son."), row_pairing("Son.", "Coahuila")]
  roster = Roster(homes_of([("Coahuila", 1), ("Jalisco", 2)]), made)
  expect roster.claim_about("Jalisco", "Jalisco supera a Son.").rival() == "Coahuila"
}

test "a row is named whatever the capitals, but is only spelled by a whole name as it was written" {
  (words, is_named, is_spelled) = each(
    ("Gana Edomex", true, true),
    ("Gana México", true, true),
    ("Gana EDOMEX", true, false),
    ("Gana Mexico", true, false),
    ("Gana Edomexiquense", false, false),
  )

  roster = states()
  claimed = roster.claim_about("Edomex", words)
  expect claimed.name_own_row() == is_named and claimed.spell_own_row() == is_spelled
}

// ## Any words

// Some of these are inside others, or inside everyday words.
table Known | name: Str             | is_summary: Bool {
  pri       | "PRI"                 | false
  leon      | "León"                | false
  baja      | "Baja California"     | false
  baja_sur  | "Baja California Sur" | false
  region    | "Bajío de León"       | true
}

// What's written straight before and after a name, and whether it's still that name.
table Setting    | before: Str | after: Str | is_whole: Bool {
  bare           | ""          | ""         | true
  quoted         | "“"         | "”"        | true
  exclaimed      | "¡"         | "!"        | true
  after_no_break | "en\u{a0}"  | "—dicen"   | true
  before_a_verb  | ""          | " surge"   | true
  word_start     | ""          | "mer"      | false
  word_end       | "añ"        | ""         | false
  numbered       | "2"         | ""         | false
  hyphenated     | "ca\u{ad}"  | ""         | false
}

data Written { row: Known, setting: Setting }

// The row that a reader would take this for, if any.
fn Written.meant(self) -> Known? {
  if @setting.is_whole { return @row }
  match (@row, @setting.before) {
    (:baja_sur, "") => :baja                    // "Baja California Surmer"
    (:region, before) if before != "" => :leon  // "añBajío de León"
    else => none
  }
}

test "words name just the rows that a reader would see in them" (parts: [Written; 3]) {
  rows = Known.all.map(it => (Name(it.name), some(sheet.Number(1))))
  roster = Roster(homes_of(rows, [Known.region.name]), [])
  for count in 1..=3 {
    words =
      parts[..count].map(it => "{it.setting.before}{it.row.name}{it.setting.after}").join(", y ")
    meant = parts[..count].filter_map(it => it.meant())
    for own in Known.all.filter(it => not it.is_summary) {
      rival = Known.all.first_where(it => it != own and not it.is_summary and meant.has(it))
      expect roster.claim_about(own.name, words).rival() == rival.map(it => Text(it.name))

      is_plain = rival is none and meant.count(it => it == own) == 1
      expect roster.claim_about(own.name, words)
          .plain_mention()
          .map(it => Text(words[it.start..it.end]))
        == if is_plain { some(Text(own.name)) } else { none }
    }
  }
}
