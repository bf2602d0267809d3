// An overview of every story, checked against its table's latest numbers.
import fields
import server/backend { User }
import ../share/story_file { Status }
import ../share/wording { Outcome }
import ./access
import ./state { State }

// `outcomes` has one for each published statement.
pub data DeskRow {
  key id: Text,
  headline: Text,
  author: Text,
  table_title: Text,
  status: Status,
  outcomes: List<Outcome>,
}

pub DeskRow is fields.Fields

// Stories that are misleading readers come first, and then the most pressing, and then the newest.
export query overview(user: User, db: State) -> List<DeskRow> {
  me = access.journalist(user)
  rows = access.story_ids(db, me).reversed().map(id => {
    file = access.story(db, me, id)
    DeskRow {
      id,
      headline: file.headline(),
      author: file.author,
      table_title: file.sheet.title,
      status: file.status(),
      outcomes: file.findings().map(finding => finding.outcome),
    }
  })

  rows.sorted_by(row => (not row.outcomes.any(outcome => outcome.is_flagged()), Int(row.status)))
}
