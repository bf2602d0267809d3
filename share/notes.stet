// Drafts the note that tells readers what a story got wrong.
import ./comparison { Comparison }
import ./corrections { corrected }
import ./measures { Direction }
import ./rewording { has_other_changes }
import ./sheet { Sheet }
import ./succession { Succession, successions }
import ./ties { Verdict }
import ./wording { Statement, Wording }

pub table Language | code: Literal | conjunction: Str {
  spanish          | "es"          | "y"
  english          | "en"          | "and"
}

// There's a paragraph for each sentence of the `published` story that the numbers have made false.
// It leaves out words that the `draft` keeps and has tied again, as after a row is renamed. A last
// paragraph says if the draft changes other words too.
pub fn drafted(
  published: Wording,
  draft: Wording,
  compared: Comparison,
  language: Language,
) -> Text {
  followed = successions(published, draft)
  var faults = Map<Text, List<Text>>(), is_quoted = List.filled(followed.size, false)
  for at, Succession { was, now } in followed {
    verdict = was.recheck(compared)
    fault = fault_in(was, verdict) else continue
    if now is some(kept) and still_stands(was, verdict, kept, compared.latest) { continue }
    faults.get_or_insert(was.sentence, []).push(clause(language, fault))
    is_quoted[at] = true
  }

  if faults.is_empty() { return "" }
  note = faults
    .map(
      (sentence, clauses) => line(
        language,
        sentence.strip_suffix(".") else sentence[..],
        clauses.join("; "),
      )
    )
    .join("\n\n")

  // The app's own draft is a second thing to compare with, since a name that it writes in, such as
  // "Q. Roo", can look like the end of a sentence.
  is_reworded = has_other_changes(published, is_quoted, draft)
    and has_other_changes(corrected(published, compared), is_quoted, draft)
  if is_reworded { "{note}\n\n{other_changes(language)}" } else { note }
}

table other_changes(language: Language) -> Str {
  :spanish => "También se hicieron otros cambios al texto."
  :english => "Other changes were also made to the text."
}

fn still_stands(was: Statement, verdict: Verdict, now: Statement, latest: Sheet) -> Bool {
  now.words == was.words
    and (now.sentence == was.sentence or verdict is :incalculable(_))
    and now.check(latest) is :holds
}

type Fault =
  | figure(was: Text, now: Text)
  | not_a_fall(fall: Text, rise: Text)
  | overtaken(row: Text, leaders: List<Text>)
  | tied(row: Text, others: List<Text>)
  | turned(row: Text, was: Direction, now: Direction)
  | unconfirmed(words: Text)

fn fault_in(statement: Statement, verdict: Verdict) -> Fault? {
  tie = try statement.tie
  unit = if tie.measure.since is none { "" } else { "%" }
  match (verdict, tie.kind) {
    (:holds, _) => none
    (:changed(now), _) if tie.rounding.is_fall and now.starts_with("-") =>
      :not_a_fall("{statement.words}{unit}", "{now.replace("-", "")}{unit}")
    (:changed(now), _) => :figure("{statement.words}{unit}", "{now}{unit}")
    (:overtaken(leaders), :highest(row)) => :overtaken(row, leaders)
    (:tied(others), :highest(row)) => :tied(row, others)
    (:turned(was, now), :highest(row)) => :turned(row, was, now)
    else => :unconfirmed(statement.words)
  }
}

fn line(language: Language, sentence: Str, clauses: Str) -> Text {
  match language {
    :spanish => "Una versión anterior decía: “{sentence}”. Con los datos revisados, {clauses}."
    :english => "An earlier version said: “{sentence}”. In the revised data, {clauses}."
  }
}

fn clause(language: Language, fault: Fault) -> Text {
  match (language, fault) {
    (:spanish, :figure(was, now)) => "la cifra es {now}, no {was}"
    (:english, :figure(was, now)) => "the figure is {now}, not {was}"
    (:spanish, :not_a_fall(fall, rise)) => "hay un alza de {rise}, no una baja de {fall}"
    (:english, :not_a_fall(fall, rise)) => "there is a rise of {rise}, not a fall of {fall}"
    (:spanish, :overtaken(row, leaders)) =>
      "el primer lugar es de {listed(language, leaders)}, no de {row}"
    (:english, :overtaken(row, leaders)) =>
      "first place goes to {listed(language, leaders)}, not {row}"
    (:spanish, :tied(row, others)) =>
      "{row} comparte el primer lugar con {listed(language, others)}"
    (:english, :tied(row, others)) => "{row} shares first place with {listed(language, others)}"
    (:spanish, :turned(row, was, now)) =>
      "{row} registra {noun(language, now)}, no {noun(language, was)}"
    (:english, :turned(row, was, now)) =>
      "{row} shows {noun(language, now)}, not {noun(language, was)}"
    (:spanish, :unconfirmed(words)) => "ya no es posible confirmar “{words}”"
    (:english, :unconfirmed(words)) => "“{words}” can no longer be confirmed"
  }
}

table noun(language: Language, direction: Direction) -> Str {
  :spanish | :rise => "un alza"
  :spanish | :flat => "una variación nula"
  :spanish | :fall => "una baja"
  :english | :rise => "a rise"
  :english | :flat => "a change of zero"
  :english | :fall => "a fall"
}

fn listed(language: Language, names: [Text]) -> Text {
  if names.size < 2 { return names.join("") }
  "{names[..names.size - 1].join(", ")} {language.conjunction} {names[names.size - 1]}"
}
