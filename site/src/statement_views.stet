// How the newsroom is shown a story's tied statements, and how each stands.
import locale
import messages
import ../../share/marks
import ../../share/measures { Direction, Gap, Measure }
import ../../share/roster { Roster }
import ../../share/rounding { Scale }
import ../../share/sheet { Sheet }
import ../../share/story_file { Obstacle }
import ../../share/ties { Tie, Verdict }
import ../../share/wording { Finding, Outcome, Wording }
import ./ranking { Ranking }

table Say                              | text: Literal? {
  unchanged                            | `Matches`
  harmless                             | `Harmless movement`
  changed                              | `Changed figure`
  overturned                           | `Overturned claim`
  unchecked                            | `Can’t be checked`
  value_of(row: Text, measure: Text)   | `{row} · {measure}`
  total_of(measure: Text)              | `All rows · {measure}`
  highest_in(row: Text, measure: Text) | `{row} is highest · {measure}`
  growth(from: Text, to: Text)         | `% change from {from} to {to}`
  ones                                 | `as it is`
  thousands                            | `in thousands`
  millions                             | `in millions`
  billions                             | `in billions`
  as_rise                              | `as a rise`
  as_flat                              | `as no change`
  as_fall                              | `as a fall`
  figure_is(figure: Text)              | `The table gives {figure}.`
  overtaken(names: Text)               | `First place goes to {names}.`
  tied(names: Text)                    | `It’s tied with {names}.`
  now_rise                             | `It now shows a rise.`
  now_flat                             | `It now shows no change.`
  now_fall                             | `It now shows a fall.`
  no_column(name: Text)                | `The table has no column “{name}”.`
  no_row(name: Text)                   | `The table has no row “{name}”.`
  summary(row: Text)                   | `“{row}” is a summary row, so totals and rankings leave it out.`
  displaced(name: Text)                | `“{name}” has gone from the table, and its name has since been given to another.`
  missing(row: Text)                   | `A number for {row} is missing.`
  no_start                             | `A percent change can’t start from zero or less.`
  untied                               | `These words are marked, but aren’t tied to anything.`
  no_direction                         | `This tie doesn’t say whether its row rose or fell. Once the table has its numbers, tie it again.`
  names_rival(rival: Text, row: Text)  | `These words name {rival}, but it’s {row} that is checked.`
}

Say is translated

// The story with its tied words colored by how they stand.
pub view MarkedStory(story: Wording, findings: List<Finding>, ...article) {
  <article class="story card" ...>
    <h2><MarkedText text={story.headline} findings={findings}/></h2>
    for at, paragraph in marks.paragraphs(story.body) key at {
      <p><MarkedText text={paragraph} findings={findings}/></p>
    }
  </article>
}

view MarkedText(text: Text, findings: List<Finding>) {
  for at, piece in marks.pieces(text) key at {
    found = copy findings.first_where(
      it => piece.tie == it.statement.number and piece.words == it.statement.words
    )
    if found is some(finding) {
      <mark class="tied is-{finding.outcome.name}" data-tie={finding.statement.number}>
        {piece.words}
      </mark>
    } else {
      {piece.words}
    }
  }
}

// One tie, with its words in each place that it's used, and the worst finding of those.
pub data Card { finding: Finding, places: List<Text> = [] }

pub fn cards(findings: [Finding]) -> List<Card> {
  var by_number = Map<Int, Card>()
  for finding in findings {
    edit card = by_number.get_or_insert(finding.statement.number, Card { finding })
    if Int(finding.outcome) > Int(card.finding.outcome) { card.finding = finding }
    card.places.push(finding.statement.words)
  }

  by_number.values()
}

pub view FindingCard(card: Card, sheet: Sheet, roster: Roster, children: view()) {
  live statement = card.finding.statement

  <li class="finding is-{card.finding.outcome.name}">
    <div class="row">
      <span class="tie-number">"{@statement.number}"</span>
      <span class="outcome">{say(outcome_label(card.finding.outcome))}</span>
    </div>
    for at, words in card.places key at { <q>{words}</q> }
    if @statement.tie is some(tie) {
      <small class="muted">{tie_text(tie)}</small>
      if tie.kind is :highest(row)
          and roster.claim_about(row, card.places.join("\n")).rival() is some(rival) {
        <small class="warning">{say(:names_rival(rival, row))}</small>
      }
    }
    if verdict_text(card.finding.verdict) is some(text) { <p class="verdict">{text}</p> }
    if @statement.lacks_direction() { <p class="verdict">{say(:no_direction)}</p> }
    if @statement.tie is some(tie) and tie.kind is :highest(row) and tie.displaced_name() is none {
      <Ranking measure={tie.measure} claimed={row} sheet={sheet}/>
    }
    children()
  </li>
}

table outcome_label(outcome: Outcome) -> Say {
  :unchanged  => :unchanged
  :harmless   => :harmless
  :changed    => :changed
  :overturned => :overturned
  :unchecked  => :unchecked
}

pub fn tie_text(tie: Tie) -> Text {
  Measure { column, since } = tie.measure
  measure: Text = if since is some(start) { say(:growth(start, column)) } else { column }
  var text = match tie.kind {
    :value(row) => say(:value_of(row, measure))
    :total => say(:total_of(measure))
    :highest(row) => say(:highest_in(row, measure))
  }

  if tie.rounding.scale is not :ones { text.add(" · {scale_text(tie.rounding.scale)}") }
  if tie.rounding.is_fall { text.add(" · {say(:as_fall)}") }
  if tie.kind is :highest(_) and since is not none and tie.direction is some(direction) {
    text.add(" · {say(direction_label(direction))}")
  }

  text
}

table direction_label(direction: Direction) -> Say {
  :rise => :as_rise
  :flat => :as_flat
  :fall => :as_fall
}

pub fn scale_text(scale: Scale) -> Text {
  say(match scale {
    :ones => :ones
    :thousands => :thousands
    :millions => :millions
    :billions => :billions
  })
}

// Says what's wrong, or none if nothing is.
pub fn verdict_text(verdict: Verdict) -> Text? {
  match verdict {
    :holds => none
    :changed(figure) => say(:figure_is(figure))
    :overtaken(leaders) => say(:overtaken(locale.list(leaders)))
    :tied(others) => say(:tied(locale.list(others)))
    :turned(_, :rise) => say(:now_rise)
    :turned(_, :flat) => say(:now_flat)
    :turned(_, :fall) => say(:now_fall)
    :incalculable(gap) => gap_text(gap)
    :untied => say(:untied)
  }
}

pub fn obstacle_text(obstacle: Obstacle) -> Text {
  var text = messages.translate(obstacle.message)
  for (name, value) in obstacle.values() { text = text.replace("\{{name}}", value) }

  text
}

fn gap_text(gap: Gap) -> Text {
  match gap {
    :no_column(name) => say(:no_column(name))
    :no_row(name) => say(:no_row(name))
    :summary(row) => say(:summary(row))
    :displaced(name) => say(:displaced(name))
    :missing(row) => say(:missing(row))
    :no_start => say(:no_start)
  }
}
