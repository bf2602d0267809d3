// The stories that use a table, and what some numbers would do to each that's published.
import messages
import ../../share/sheet { Sheet }
import ../../src/tables { TiedStory }
import ./outcome_views { Tally }

table Say     | text: Literal? {
  unpublished | `Not published yet`
}

Say is translated

pub view TiedStories(stories: List<TiedStory>, sheet: Sheet) {
  <ul class="list tied-stories">
    for story in stories {
      <li>
        <div class="story-cell">
          <a href="/desk/{story.id}">{story.headline}</a>
          if story.published is some(published) {
            <Tally
              outcomes={
                published.wording.findings(published.sheet, sheet, story.lineage.since())
                  .map(it => it.outcome)
              }
            />
          } else {
            <small>{say(:unpublished)}</small>
          }
        </div>
      </li>
    }
  </ul>
}
