// What anyone may read. All of it comes from the editions that editors have approved.
import calls
import ../share/notes { Language }
import ../share/wording { Article }
import ./state { Edition, Editions, State }

const page_size = 20

pub data Correction { key edition: Int, at: Moment, note: Text, before: Article, after: Article }

// The corrections are newest first.
pub data PublicStory {
  article: Article,
  byline: Text,
  language: Language,
  table_title: Text,
  source: Text,
  published_at: Moment,
  corrections: List<Correction>,
}

// `summary` is a story's first paragraph, or a correction's note.
pub data Teaser {
  id: Text,
  headline: Text,
  summary: Text,
  byline: Text,
  language: Language,
  at: Moment,
  corrections: Int,
}

// `next` is what to pass as `before` for the following page, if there is one.
pub data Teasers { items: List<Teaser>, next: Text? }

export query story(db: State, id: Text) -> PublicStory by anyone {
  public_story(db.editions, id) else fail calls.not_found("There's no such story.")
}

export query front_page(db: State, before: Text? = none) -> Teasers by anyone {
  newest_stories(db.editions, before else "")
}

export query corrections(db: State, before: Text? = none) -> Teasers by anyone {
  newest_corrections(db.editions, before else "")
}

// A later edition that has no note changed only the story's ties, so readers aren't shown it.
fn public_story(editions: Editions, id: Str) -> PublicStory? {
  all = editions.all().under(id).values()
  first = try all.first()
  var latest = first, history = List<Correction>()
  for at, edition in all {
    if edition.note.is_blank() { continue }
    (before, after) = (latest.wording.article(), edition.wording.article())
    history.push(Correction {
      edition: at + 1,
      at: edition.approved_at,
      note: edition.note,
      before,
      after,
    })

    latest = edition
  }

  Edition { wording, byline, language, table_title, source, .. } = latest
  PublicStory {
    article: wording.article(),
    byline,
    language,
    table_title,
    source,
    published_at: first.approved_at,
    corrections: history.reversed(),
  }
}

fn newest_stories(editions: Editions, cursor: Str) -> Teasers {
  page = editions
    .all_by(it => it.published)
    .reversed()
    .page(cursor, page_size, (key, _) => teaser(editions, key.0))
  Teasers { items: page.items, next: page.next }
}

fn newest_corrections(editions: Editions, cursor: Str) -> Teasers {
  page = editions.all_by(it => it.corrected).reversed().page(cursor, page_size, (key, edition) => {
    teaser(editions, key.0)
      .map(it => Teaser { ..it, summary: edition.note, at: edition.approved_at })
  })

  Teasers { items: page.items, next: page.next }
}

fn teaser(editions: Editions, id: Str) -> Teaser? {
  shown = try public_story(editions, id)
  Teaser {
    id,
    headline: shown.article.headline,
    summary: shown.article.paragraphs.first() else "",
    byline: shown.byline,
    language: shown.language,
    at: shown.published_at,
    corrections: shown.corrections.size,
  }
}
