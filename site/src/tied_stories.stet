// The stories that use a table, and what some numbers would do to each that's published.
import messages
import ../../share/comparison { Comparison }
import ../../share/pairings { Lineage, Pairing }
import ../../share/sheet { Sheet }
import ../../share/story_file { Published }
import ../../share/wording { Outcome }
import ../../src/tables { TiedStory }
import ./outcome_views { Tally }

table Say     | text: Literal? {
  unpublished | `Not published yet`
}

Say is translated

pub view TiedStories(stories: List<TiedStory>, sheet: Sheet, unsaved: List<Pairing> = []) {
  <ul class="list tied-stories">
    for story in stories {
      <li>
        <div class="story-cell">
          <a href="/desk/{story.id}">{story.headline}</a>
          if story.published is some(published) {
            <Tally outcomes={outcomes(published, story.lineage, sheet, unsaved)}/>
          } else {
            <small>{say(:unpublished)}</small>
          }
        </div>
      </li>
    }
  </ul>
}

fn outcomes(
  story: Published,
  saved: Lineage,
  sheet: Sheet,
  unsaved: List<Pairing>,
) -> List<Outcome> {
  lineage = Lineage { ..saved, pairings: saved.pairings + unsaved }
  compared = Comparison(story.sheet, sheet, lineage)
  findings = story.wording.following(lineage.pairings).findings(compared)
  findings.map(finding => finding.outcome)
}
