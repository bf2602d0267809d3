// Draws runs of revisions, and compares how stories are judged with a plain model, in which each
// row and column is known by a number that never changes.
import server/private_rows { Private }
import ../share/comparison { unpaired }
import ../share/corrections { corrected }
import ../share/manuscript { Manuscript }
import ../share/measures { Measure }
import ../share/pairings { Axis, first_misfit, Pairing }
import ../share/sheet { Name, Number, Row, Sheet }
import ../share/ties { Kind, Naming, Tie, TieNumber }
import ../share/wording { Body, Outcome, Wording }
import ./access { an_editor }
import ./state { Draft, Edition, edition_of, newsroom, State, Story }
import ./tables

// There are so few names that they often come back.
const names: List<Name> = ["Norte", "Sur", "Centro", "Golfo"]

type Spot = Size where it < 4
type Small = Int where 1 <= it <= 5

// A row or a column. Its number is its place in the model's list.
data Line { name: Name, left_at: Int? = none, is_summary: Bool = false, size: Small = 1 }

// Each is about the line that has the name at this spot, or about the name itself if none has.
type Move = rename(from: Spot, to: Spot) | come_or_go(Spot) | reclassify(Spot) | resize(Spot, Small)

data Release { rows: [Move; 2], columns: [Move; 1] }

fn holder(lines: [Line], spot: Spot) -> Size? {
  lines.find_where(line => line.name == names[spot] and line.left_at is none)
}

// No two moves in one revision touch the same name.
fn make_moves(edit lines: List<Line>, axis: Axis, moves: [Move], time: Int) -> List<Pairing> {
  var paired = List<Pairing>(), touched = Set<Spot>()
  for move in moves {
    match move {
      :rename(from, to) => {
        at = holder(lines, from) else continue
        if holder(lines, to) is not none or not touched.add(from) or not touched.add(to) {
          continue
        }

        lines[at].name = names[to]
        paired.push(Pairing { axis, was: names[from], now: names[to] })
      }
      :come_or_go(spot) => if touched.add(spot) { come_or_go(edit lines, spot, time) }
      :reclassify(spot) => {
        at = holder(lines, spot) else continue
        if has_other_ordinary(lines, at) { lines[at].is_summary = not lines[at].is_summary }
      }
      :resize(spot, size) => if holder(lines, spot) is some(at) { lines[at].size = size }
    }
  }

  paired
}

fn come_or_go(edit lines: List<Line>, spot: Spot, time: Int) {
  namesakes = List.filled_by(lines.size, at => at).filter(at => lines[at].name == names[spot])
  if holder(lines, spot) is some(at) {
    if has_other_ordinary(lines, at) { lines[at].left_at = time }
  } else if namesakes.max_by(at => lines[at].left_at else 0) is some(last) {
    lines[last].left_at = none
  } else {
    lines.push(Line { name: names[spot] })
  }
}

fn present(lines: [Line]) -> List<Size> {
  List.filled_by(lines.size, at => Size(at)).filter(at => lines[at].left_at is none)
}

fn has_other_ordinary(lines: [Line], at: Size) -> Bool {
  present(lines).any(other => other != at and not lines[other].is_summary)
}

fn sheet_of(rows: [Line], columns: [Line], is_numbered: Bool) -> Sheet {
  Sheet {
    title: "Homes",
    source: "INEGI",
    row_heading: "Zona",
    columns: present(columns).map(at => if is_numbered { Name("{at}") } else { columns[at].name }),
    rows: present(rows).map(at => Row {
      name: if is_numbered { Name("{at}") } else { rows[at].name },
      cells: present(columns)
        .map(it => some(Number(100 * rows[at].size + 10 * columns[it].size + at + it))),
      is_summary: rows[at].is_summary,
    }),
  }
}

// It has every true statement about the last column, and about its change from the first.
fn story_about(numbers: Sheet, followed: Size) -> Wording {
  column = numbers.columns[numbers.columns.size - 1]
  var kinds: List<Kind> = [:total], ties = List<Tie>(), body = ""
  for row in numbers.rows { kinds.append([:value(row.name), :highest(row.name)]) }

  for measure in [Measure { column }, Measure { column, since: numbers.columns[0] }] {
    for kind in kinds {
      tie = Tie { number: TieNumber(ties.size + 1), measure, kind, naming: Naming { followed } }
      words = tie.figure_if_any(numbers) else "leads"
      if tie.check(words, numbers) is not :holds { continue }
      body.add("[[{tie.number}|{words}]]\n")
      ties.push(tie)
    }
  }

  Wording { headline: "Homes", body: Body(body), ties }.with_directions_from(numbers)
}

fn publish_and_draft(edit db: State, revision: Int, story: Wording) {
  for id in ["out {revision}", "draft {revision}"] {
    db.stories.insert(id, Story { author_id: "ana", table_id: "homes", language: :english })
  }

  db.editions.insert(("out {revision}", 1), Edition { ..edition_of(story, ""), revision })
  db.drafts.insert("draft {revision}", Private(newsroom, Draft {
    manuscript: Manuscript { wording: story },
  }))
}

fn outcomes(story: Wording, earlier: Sheet, latest: Sheet) -> List<Outcome> {
  story.findings(unpaired(earlier, latest)).map(it => it.outcome)
}

fn is_counted_in(numbered: Sheet, row: Row) -> Bool {
  numbered.rows.any(it => it.name == row.name and not it.is_summary)
}

// The two sheets are the model's, at that revision and at the latest.
fn expect_as_in_model(db: State, revision: Int, earlier: Sheet, latest: Sheet) {
  (story, file) = (story_about(earlier, 0), access.story(db, an_editor(), "out {revision}"))
  expect file.findings().map(it => it.outcome) == outcomes(story, earlier, latest)
  expect file.manuscript.wording.body == corrected(story, unpaired(earlier, latest)).body
  expect file.comparison().gained_rows()
    == List
      .filled_by(latest.rows.size, at => at)
      .filter(
        at => is_counted_in(latest, latest.rows[at]) and not is_counted_in(earlier, latest.rows[at])
      )
      .map(at => file.sheet.rows[at].name)

  draft = access.story(db, an_editor(), "draft {revision}").manuscript.wording
  expect outcomes(draft, file.sheet, file.sheet) == outcomes(story, latest, latest)
}

test "a story from any revision is judged as if no name had ever changed" (
  releases: [Release; 10],
) {
  set_time_limit(2m)
  var rows: List<Line> = [Line { name: names[0] }, Line { name: names[1] }], columns = copy rows
  var db = State {}, numbered = List<Sheet>(), followed: Size = 0
  for time, release in releases {
    before = sheet_of(rows, columns, is_numbered: false)
    var paired = List<Pairing>()
    if time > 0 {
      paired.append(make_moves(edit rows, :row, release.rows, time))
      paired.append(make_moves(edit columns, :column, release.columns, time))
    }

    numbers = sheet_of(rows, columns, is_numbered: false)
    expect first_misfit(paired, before, numbers) is none
    tables.add_revision(edit db, an_editor(), "homes", numbers, Moment.epoch(), paired)
    followed += paired.size
    publish_and_draft(edit db, time + 1, story_about(numbers, followed))

    numbered.push(sheet_of(rows, columns, is_numbered: true))
    for at, earlier in numbered { expect_as_in_model(db, at + 1, earlier, numbered[time]) }
  }
}
