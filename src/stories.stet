// Writing a story, and passing it between a reporter and an editor. Nothing here changes what
// readers see.
import calls { Edit, Seen }
import server/backend { Tx, User }
import server/private_rows { Private }
import ../share/manuscript { Manuscript }
import ../share/notes { Language }
import ../share/wording { Headline, Wording }
import ./access { Journalist }
import ./state { Draft, newsroom, State, Story }
import ./story_file { StoryFile }

export query get(user: User, db: State, id: Text) -> StoryFile {
  access.story(db, access.journalist(user), id)
}

export mutation start(
  user: User,
  edit db: State,
  edit tx: Tx,
  headline: Headline,
  table_id: Text,
  language: Language,
) -> Text {
  me = access.journalist(user)
  _ = access.latest_revision(db, me, table_id)
  id = tx.new_id()
  db.stories.insert(id, Story { author_id: me.id, table_id, language })
  db.drafts.put(id, Private(newsroom, Draft {
    manuscript: Manuscript { wording: Wording { headline } },
  }))

  id
}

export mutation save(user: User, edit db: State, id: Text, change: Edit<Manuscript>) -> Manuscript {
  file = access.story_to_edit(db, access.journalist(user), id)
  typed = change.over(file.manuscript)
  if typed.wording.statements().size > wording.max_ties {
    fail calls.invalid("A story can have up to 200 ties.")
  }

  if typed == file.manuscript { return typed }
  saved = Manuscript { ..typed, wording: typed.wording.without_unused_ties() }
  db.drafts.put(id, Private(newsroom, Draft { manuscript: saved }))
  saved
}
