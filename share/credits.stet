// Who readers are told wrote a story, and where its numbers came from.

pub data Credits { byline: Text, table_title: Text, source: Text }

pub type Credit = byline | table_title | source
pub data CreditChange { key credit: Credit, was: Text, now: Text }

pub fn Credits.changes_to(self, new: Credits) -> List<CreditChange> {
  claim result.is_empty() == (self == new)

  [
    CreditChange { credit: :byline, was: @byline, now: new.byline },
    CreditChange { credit: :table_title, was: @table_title, now: new.table_title },
    CreditChange { credit: :source, was: @source, now: new.source },
  ].filter(change => change.was != change.now)
}
