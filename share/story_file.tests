import ./corrections { corrected }
import ./sheet { Name, rents_of }
import ./ties { fastest, Tie }
import ./wording { Body, Headline }

fn file_of(published: Wording, draft: Wording, earlier: Sheet, latest: Sheet) -> StoryFile {
  StoryFile {
    id: "story",
    author: "Ana",
    language: :english,
    table_id: "rents",
    revision: 2,
    sheet: latest,
    published: Published { edition: 1, wording: published, approver: "Elena", sheet: earlier },
    manuscript: Manuscript { wording: draft },
    stage: :submitted,
    note_revision: 2,
    may_edit: true,
    may_approve: true,
  }
}

const states: List<Name> = ["Jalisco", "México", "Ciudad de México"]

// The editor's form merges two versions part by part.
test "of any mix of a story and its correction, only the one with the new leader can be approved" {
  (was, now) = (each(states), each(states))
  if was == now { return }

  (earlier, latest) = (rents_of([(was, 1, 3), (now, 1, 2)]), rents_of([(was, 1, 3), (now, 1, 4)]))
  story = Wording {
    headline: Headline("[[1|{was} led]]"),
    body: Body("Rents rose [[1|most in {was}]]."),
    ties: [Tie { ..fastest, kind: :highest(was) }],
  }

  draft = corrected(story, earlier, latest)
  mix = Wording {
    headline: each(story.headline, draft.headline),
    body: each(story.body, draft.body),
    ties: each(story.ties, draft.ties),
  }

  expect (file_of(story, mix, earlier, latest).obstacle() is none) == (mix == draft)
}

test "the old leader's name is refused too if the lead was lost in a fall" {
  earlier = rents_of([("Yucatán", 9, 12), ("Jalisco", 9, 10)])
  latest = rents_of([("Yucatán", 9, 7), ("Jalisco", 9, 8)])
  story = Wording { headline: "Rents", body: "[[1|Yucatán led]].", ties: [fastest] }
  draft = Wording {
    ..story,
    ties: [Tie { ..fastest, kind: :highest("Jalisco"), direction: :fall }],
  }

  expect file_of(story, draft, earlier, latest).obstacle() == :old_leader
}
