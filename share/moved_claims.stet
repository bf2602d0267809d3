// A claim is judged by the row that it's tied to, so moving its tie could clear a flag and leave
// the words false. This finds a correction that does so.
import ./roster { Roster }
import ./sheet { name_key }
import ./story_file { StoryFile }
import ./succession { Succession, successions }
import ./ties { Tie }
import ./wording { Statement }

// Whether a correction has a claim that's new or has moved, and whose words name only rivals.
pub fn names_wrong_leader(file: StoryFile) -> Bool {
  edition = file.published else return false
  (published, draft) = (edition.wording, file.manuscript.wording)
  as_published = published.statements()
  claims = draft.statements().filter(it => is_claim(it) and not as_published.has(it))
  if claims.is_empty() { return false }

  compared = file.comparison()
  roster = Roster(compared.latest, compared.made)
  departed = roster.departed(compared)
  suspects = claims.filter(it => {
    it.tie?.kind is some(:highest(row))
      and roster.claim_about(row, it.words).name_only_rivals(departed)
  })

  if suspects.is_empty() { return false }
  followed = successions(published, draft).filter(it => is_claim(it.was))
  suspects.any(now => {
    origins = followed.filter(it => may_have_become(it, now)).map(it => it.was)
    origins.is_empty() or origins.any(was => {
      (some(before), some(after)) = (was.tie, now.tie) else panic("a claim has a tie")
      row_of(before) != row_of(after)
        or (columns_of(before) != columns_of(after) and was.recheck(compared) is not :holds)
    })
  })
}

fn is_claim(statement: Statement) -> Bool { statement.tie?.kind is some(:highest(_)) }

// A claim that seems to be gone may only have been given the tie of another, which was deleted.
fn may_have_become(it: Succession, now: Statement) -> Bool {
  if it.now is some(known) {
    known == now
  } else {
    it.was.words == now.words or it.was.number == now.number
  }
}

fn row_of(tie: Tie) -> (Text, Size)? {
  if tie.kind is :highest(row) { (name_key(row), tie.naming.row) } else { none }
}

fn columns_of(tie: Tie) -> List<(Text, Size)> {
  [
    (name_key(tie.measure.column), tie.naming.column),
    (name_key(tie.measure.since else ""), tie.naming.since),
  ]
}
