// Starting a story.
import messages
import router
import ../../src/stories
import ../../src/tables
import ./layout { Field, Narrow }

table Say   | text: Literal? {
  title     | `New story`
  headline  | `Headline`
  table     | `The table it’s written from`
  language  | `The language it’s written in`
  start     | `Start writing`
  no_tables | `A story is written from a table, and there are none yet.`
  add_table | `Add a table`
}

Say is translated

view NewStory() at "/desk/new" in Narrow {
  live listed = await Server.tables.list()

  <title>{say(:title)}</title>
  <h1>{say(:title)}</h1>
  if @listed.is_empty() {
    <div class="empty">
      <p>{say(:no_tables)}</p><a class="button primary" href="/tables/new">{say(:add_table)}</a>
    </div>
  } else {
    <form
      class="card"
      on.submit={
        id = await Server.stories.start(form)
        router.replace("/desk/{id}/edit")
      }
    >
      <Field label={say(:headline)} name="headline" required autofocus/>
      <label>
        {say(:table)}
        <select name="table_id">
          for choice in @listed.reversed() { <option value={choice.id}>{choice.title}</option> }
        </select>
      </label>
      <label>
        {say(:language)}
        <select name="language">
          <option value="spanish">"Español"</option>
          <option value="english">"English"</option>
        </select>
      </label>
      <button class="primary">{say(:start)}</button>
    </form>
  }
}
