// What anyone may read. All of it comes from the editions that editors have approved.
import calls
import ../share/credits { CreditChange }
import ../share/notes { Language }
import ../share/wording { Article }
import ./state { Edition, Editions, State }

const page_size = 20

pub data Correction {
  key edition: Int,
  at: Moment,
  note: Text,
  before: Article,
  after: Article,
  credit_changes: List<CreditChange>,
}

// The corrections are newest first.
pub data PublicStory {
  article: Article,
  byline: Text,
  language: Language,
  table_title: Text,
  source: Text,
  published_at: Moment,
  corrections: List<Correction>,
}

// `summary` is a story's first paragraph, or a correction's note.
pub data Teaser {
  id: Text,
  headline: Text,
  summary: Text,
  byline: Text,
  language: Language,
  at: Moment,
  corrections: Int,
}

// `next` is what to pass as `before` for the following page, if there is one.
pub data Teasers { items: List<Teaser>, next: Text? }

export query story(db: State, id: Text) -> PublicStory by anyone {
  public_story(db.editions, id) else fail calls.not_found("There's no such story.")
}

export query front_page(db: State, before: Text? = none) -> Teasers by anyone {
  newest_stories(db.editions, before else "")
}

export query corrections(db: State, before: Text? = none) -> Teasers by anyone {
  newest_corrections(db.editions, before else "")
}

type Outcome<T, E> = replied(T) | refused(E)

fn outcome<T, E>(reply: fn() -> T fails E) -> Outcome<T, E> {
  :replied(reply() catch failure { return :refused(failure) })
}

// Whatever the newsroom's drafts, tables and names are, readers get the same replies and refusals.
// Nothing calls this, since it's only here to be proved. Add each new query to it.
pub fn only_editions_reach_readers(
  db: State,
  edit changed: State,
  id: Text,
  before: Text?,
) -> ProofOnly<Bool> fails nothing {
  claim result

  changed.editions = copy db.editions
  stories = (outcome(() => story(db, id)), outcome(() => story(changed, id)))
  fronts = (outcome(() => front_page(db, before)), outcome(() => front_page(changed, before)))
  lists = (outcome(() => corrections(db, before)), outcome(() => corrections(changed, before)))
  proof_only(
    identical(stories.0, stories.1)
      and identical(fronts.0, fronts.1)
      and identical(lists.0, lists.1)
  )
}

fn public_story(editions: Editions, id: Str) -> PublicStory? {
  as_published(editions.all().under(id).values())
}

spec fn PublicStory.shows(self, edition: Edition) -> Bool {
  @article == edition.wording.article()
    and @byline == edition.byline
    and @language == edition.language
    and @table_title == edition.table_title
    and @source == edition.source
}

spec fn tells_of_credits(history: [Correction], first: Edition, noted: [Edition]) -> Bool {
  history.size == noted.size and every at in 0..noted.size {
    previous = if at == 0 { first } else { noted[at - 1] }
    history[at].credit_changes == previous.credits().changes_to(noted[at].credits())
  }
}

// A later edition that has no note changed only the story's ties, so readers aren't shown it.
fn as_published(all: [Edition]) -> PublicStory? {
  spec noted = all.filter(edition => not edition.note.is_blank())
  claim (result is none) == all.is_empty()

  // Readers get the latest correction, or else the first edition, and every note, newest first.
  claim if result is some(shown) { shown.shows(noted.last() else all[0]) }
  claim if result is some(shown) {
    shown.corrections.reversed().map(it => it.note) == noted.map(it => it.note)
  }

  // Each correction's credits are compared with the last ones that readers saw.
  claim if result is some(shown) {
    tells_of_credits(shown.corrections.reversed(), all[0], noted)
  }

  first = try all.first()
  var latest = first, history = List<Correction>()
  for at, edition in all {
    spec so_far = all[..at].filter(it => not it.note.is_blank())

    invariant identical(latest, so_far.last() else all[0])
    invariant history.map(it => it.note) == so_far.map(it => it.note)
    invariant tells_of_credits(history, all[0], so_far)

    if edition.note.is_blank() { continue }
    (before, after) = (latest.wording.article(), edition.wording.article())
    history.push(Correction {
      edition: at + 1,
      at: edition.approved_at,
      note: edition.note,
      before,
      after,
      credit_changes: latest.credits().changes_to(edition.credits()),
    })

    latest = edition
  }

  Edition { wording, byline, language, table_title, source, .. } = latest
  PublicStory {
    article: wording.article(),
    byline,
    language,
    table_title,
    source,
    published_at: first.approved_at,
    corrections: history.reversed(),
  }
}

fn newest_stories(editions: Editions, cursor: Str) -> Teasers {
  page = editions
    .all_by(it => it.published)
    .reversed()
    .page(cursor, page_size, (key, _) => teaser(editions, key.0))
  Teasers { items: page.items, next: page.next }
}

fn newest_corrections(editions: Editions, cursor: Str) -> Teasers {
  page = editions.all_by(it => it.corrected).reversed().page(cursor, page_size, (key, edition) => {
    teaser(editions, key.0)
      .map(it => Teaser { ..it, summary: edition.note, at: edition.approved_at })
  })

  Teasers { items: page.items, next: page.next }
}

fn teaser(editions: Editions, id: Str) -> Teaser? {
  shown = try public_story(editions, id)
  Teaser {
    id,
    headline: shown.article.headline,
    summary: shown.article.paragraphs.first() else "",
    byline: shown.byline,
    language: shown.language,
    at: shown.published_at,
    corrections: shown.corrections.size,
  }
}
