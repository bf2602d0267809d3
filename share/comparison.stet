// A table as a story last knew it, set beside the table as it is now. This is the one place where
// the earlier rows are followed through the pairings, and all that judges a story takes the result.
import json { Json }
import ./meaning { counts_every_row, followed, has_gained_a_row, named, was_counted }
import ./measures { Gap }
import ./pairings { Lineage, Pairing, Trace }
import ./sheet { name_key, Name, Row, Sheet }

// `trace` finds the row in the latest table, and `was_summary` is from the earlier one.
pub data EarlierRow { trace: Trace, was_summary: Bool }

pub type Comparison {
  pub readonly earlier: read Sheet,
  pub readonly latest: read Sheet,
  pub readonly made: [Pairing],   // all of the table's pairings
  pub readonly since: [Pairing],  // those between the two

  // What has become of each of the earlier table's rows and columns, in its order.
  pub readonly rows: List<EarlierRow>,
  columns: List<Trace>,

  // Why the latest table can't count one of the earlier ordinary rows, or none if it counts them
  // all.
  pub readonly lost_row: Gap?,
}
  claim are_followed(@rows, @earlier, @since)
  claim (@lost_row is none) == counts_every_row(@earlier, @latest, @since)

spec fn are_followed(rows: [EarlierRow], earlier: Sheet, since: [Pairing]) -> Bool {
  rows.size == earlier.rows.size and every at, row in earlier.rows {
    rows[at].was_summary == row.is_summary
      and rows[at].trace.place() == followed(named(row.name), :row, since)
  }
}

pub fn Comparison.new(earlier: Sheet, latest: Sheet, lineage: Lineage) -> Comparison {
  claim identical(result.earlier, earlier) and identical(result.latest, latest)
  claim identical(result.since, lineage.since())

  compare(earlier, latest, lineage.pairings, lineage.since())
}

// For judging a draft by the latest numbers alone.
pub fn Comparison.unrevised(latest: Sheet, lineage: Lineage) -> Comparison {
  claim identical(result.earlier, latest) and identical(result.latest, latest)
  claim result.since.is_empty()

  compare(latest, latest, lineage.pairings, [])
}

fn compare(earlier: Sheet, latest: Sheet, made: [Pairing], since: [Pairing]) -> Comparison {
  steps = pairings.steps_of(since)
  columns = earlier.columns.map(name => Trace { name }.after(:column, steps))
  rows = earlier.rows.map(row => {
    EarlierRow { trace: Trace { name: row.name }.after(:row, steps), was_summary: row.is_summary }
  })

  Comparison { earlier, latest, made, since, columns, lost_row: first_lost(rows, latest), rows }
}

fn first_lost(rows: [EarlierRow], latest: Sheet) -> Gap? {
  claim (result is none) == every row in rows {
    row.was_summary or any kept in latest.rows {
      not kept.is_summary and named(kept.name) == row.trace.place()
    }
  }

  // The same names in the same order are usual, and much quicker to compare than their keys.
  unmoved = latest.rows.map(row => {
    EarlierRow { trace: Trace { name: row.name }, was_summary: row.is_summary }
  })

  if rows == unmoved { return none }

  kept = latest.rows.map(row => (name_key(row.name), row.is_summary))
  for row in rows {
    if row.was_summary { continue }
    name = row.trace.name
    key = row.trace.key() else return :displaced(name)
    if kept.has((key, false)) { continue }
    return if kept.has((key, true)) { :summary(name) } else { :no_row(name) }
  }

  none
}

// The keys that find the earlier summaries in the latest table, or else the earlier ordinary rows.
fn Comparison.keys_where(self, was_summary: Bool) -> List<Text> {
  @rows
    .filter(row => row.was_summary == was_summary and not row.trace.is_displaced())
    .map(row => name_key(row.trace.name))
}

// The latest table's ordinary rows that weren't ordinary rows of the earlier one.
pub fn Comparison.gained_rows(self) -> List<Name> {
  claim result.is_empty() == not has_gained_a_row(@earlier, @latest, @since)

  counted = @keys_where(was_summary: false)
  prove every row in @latest.rows {
    counted.has(name_key(row.name)) == was_counted(row, @earlier, @since)
  }

  @latest.rows
    .filter(row => not row.is_summary and not counted.has(name_key(row.name)))
    .map(row => row.name)
}

// The earlier numbers under their latest names. It leaves out a row or a column whose name is now
// another's, and is none if that leaves no table.
pub fn Comparison.renamed(self) -> Sheet? {
  if @since.is_empty() { return @earlier }
  var columns = List<Name>(), kept = List<Size>(), rows = List<Row>()
  for at, trace in @columns {
    if trace.is_displaced() { continue }
    columns.push(trace.name)
    kept.push(at)
  }

  for at, row in @earlier.rows {
    trace = @rows[at].trace
    if trace.is_displaced() { continue }
    rows.push(Row { ..row, name: trace.name, cells: kept.map(column => row.cells[column]) })
  }

  if columns.is_empty() or rows.all(row => row.is_summary) { return none }
  Sheet { ..@earlier, columns, rows }
}

// What people have said of a table between two revisions. `reclassified` has the later rows that
// have become summaries, come as summaries, or stopped being ones.
pub data Changes { pairings: List<Pairing>, reclassified: List<Row> }

// A page that's open during a deploy still expects the name that this field was first sent by.
pub Changes is Json { reclassified as "marks" }

pub fn Comparison.changes(self) -> Changes {
  summaries = @keys_where(was_summary: true)
  reclassified = @latest.rows.filter(row => row.is_summary != summaries.has(name_key(row.name)))
  Changes { pairings: @since, reclassified }
}
