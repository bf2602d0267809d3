// What anyone may read: the stories, and every correction to them.
import locale
import messages
import ../../share/notes { Language }
import ../../src/reading { Correction, Teaser }
import ./article_diff { ArticleDiff }
import ./credit_changes { CreditChanges }
import ./layout { Narrow }

table Say                           | text: Literal? {
  stories                           | `Stories tied to data`
  promise                           | `When the numbers behind a story are revised, we check it again, and show you whatever we correct.`
  no_stories                        | `Nothing has been published yet.`
  corrections                       | `Corrections`
  all_corrections                   | `Every change that we’ve made to a published story, newest first.`
  no_corrections                    | `Nothing has been corrected.`
  count(count: Int)                 | `{count, plural, one {# correction} other {# corrections}}`
  by(name: Text)                    | `By {name}`
  older                             | `Older`
  source(table: Text, source: Text) | `Data: {table}. Source: {source}`
  history                           | `Correction history`
  show_change                       | `See what changed`
  first_published                   | `First published`
}

Say is translated

view FrontPage(before: Text? = none) at "/" in Narrow {
  live page = await Server.reading.front_page(before)

  <hgroup class="masthead"><h1>{say(:stories)}</h1><p>{say(:promise)}</p></hgroup>
  if @page.items.is_empty() { <p class="empty">{say(:no_stories)}</p> }
  for teaser in @page.items key teaser.id { <TeaserCard teaser={teaser}/> }
  if @page.next is some(next) { <a href="/?before={next}">{say(:older)}</a> }
}

view CorrectionsPage(before: Text? = none) at "/corrections" in Narrow {
  live page = await Server.reading.corrections(before)

  <title>{say(:corrections)}</title>
  <hgroup class="masthead"><h1>{say(:corrections)}</h1><p>{say(:all_corrections)}</p></hgroup>
  if @page.items.is_empty() { <p class="empty">{say(:no_corrections)}</p> }
  for at, teaser in @page.items key at { <TeaserCard teaser={teaser}/> }
  if @page.next is some(next) { <a href="/corrections?before={next}">{say(:older)}</a> }
}

view TeaserCard(teaser: Teaser) {
  <article class="story teaser">
    <h2 lang={teaser.language.code}><a href="/stories/{teaser.id}">{teaser.headline}</a></h2>
    <p class="note" lang={teaser.language.code}>{teaser.summary}</p>
    <Byline id={teaser.id} name={teaser.byline} at={teaser.at} corrections={teaser.corrections}/>
  </article>
}

view Byline(id: Text, name: Text, at: Moment, corrections: Int) {
  <p class="byline row">
    <span>"{say(:by(name))} · {locale.moment_date(at, :long)} "</span>
    if corrections > 0 {
      <a class="badge warning" href="/stories/{id}#corrections">{say(:count(corrections))}</a>
    }
  </p>
}

view StoryPage(id: Text) at "/stories/{id}" in Narrow {
  live story = await Server.reading.story(id)

  <title>{@story.article.headline}</title>
  <article class="story">
    <h1 lang={@story.language.code}>{@story.article.headline}</h1>
    <Byline
      id={id}
      name={@story.byline}
      at={@story.published_at}
      corrections={@story.corrections.size}
    />
    for at, paragraph in @story.article.paragraphs key at {
      <p lang={@story.language.code}>{paragraph}</p>
    }
    <p class="byline">{say(:source(@story.table_title, @story.source))}</p>
  </article>
  <section id="corrections">
    <h2>{say(:history)}</h2>
    if @story.corrections.is_empty() { <p class="muted">{say(:no_corrections)}</p> }
    <ol class="timeline">
      for correction in @story.corrections {
        <CorrectionEntry correction={correction} language={@story.language}/>
      }
      <li>
        <strong>{locale.date_time(@story.published_at, :long)}</strong>
        <p>{say(:first_published)}</p>
      </li>
    </ol>
  </section>
}

view CorrectionEntry(correction: Correction, language: Language) {
  <li>
    <strong>{locale.date_time(correction.at, :long)}</strong>
    <p class="note" lang={language.code}>{correction.note}</p>
    <CreditChanges changes={correction.credit_changes}/>
    if correction.before != correction.after {
      <details>
        <summary>{say(:show_change)}</summary>
        <ArticleDiff before={correction.before} after={correction.after}/>
      </details>
    }
  </li>
}
