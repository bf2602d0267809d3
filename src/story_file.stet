// All that the newsroom knows about one story.
import ../share/manuscript { Manuscript }
import ../share/notes { Language }
import ../share/sheet { Sheet }

pub data StoryFile {
  id: Text,
  author: Text,
  language: Language,
  table_id: Text,
  revision: Int,  // The number of the table's latest revision, whose numbers are in `sheet`.
  sheet: Sheet,
  manuscript: Manuscript,
  may_edit: Bool,
}
