// Where a writer says what some words mean, and sees what the table makes of that.
import calls
import messages
import widgets/dialog
import ../../share/rounding { Scale }
import ../../share/sheet { Sheet }
import ../../share/ties { Naming, Tie, TieNumber }
import ../../share/wording { Statement, Wording }
import ./ranking { Ranking }
import ./statement_views { scale_text, verdict_text }
import ./tie_choices { Choices, Sort }
import ./tying { Selection }

table Say   | text: Literal? {
  title     | `Tie to the table`
  sort      | `What the words state`
  value     | `A value`
  total     | `A total`
  highest   | `The highest`
  row       | `Row`
  column    | `Column`
  from      | `Since column`
  is_growth | `As a percent change from another column`
  places    | `Decimals`
  scale     | `Written`
  is_fall   | `The words say that it fell, so drop the minus`
  will_read | `The story will read`
  holds     | `That’s true of the table today.`
  tie       | `Tie`
  cancel    | `Cancel`
}

Say is translated

table sort_label(sort: Sort) -> Say {
  :value   => :value
  :total   => :total
  :highest => :highest
}

// The words that the dialog is about.
pub type Target = selected(Selection) | tied(Statement)

pub view Tying(
  target: Target,
  pairings_made: Size,
  is_stale: Bool,
  story: Wording,
  sheet: Sheet,
  on.rewrite: Wording,
  on.close,
) {
  fn finish(chosen: Tie) {
    if is_stale { fail calls.invalid(tying.say(:has_changed)) }
    tie = Tie { ..chosen, naming: Naming { followed: pairings_made } }
    rewritten = match target {
      :selected(selection) => tying.tied(story, selection, tie, sheet)
      :tied(_) => tying.retied(story, tie, sheet)
    } catch problem {
      fail calls.invalid(tying.say(problem))
    }

    on.rewrite(rewritten)
    on.close()
  }

  match target {
    :selected(selection) => {
      <TieDialog
        words={selection.words}
        number={tying.free_number(story)}
        first_choices={tie_choices.guessed(selection.words, sheet)}
        sheet={sheet}
        on.tie={finish(value)}
        on.close={on.close()}
      />
    }
    :tied(statement) => {
      tie = statement.tie else return
      <TieDialog
        words={statement.words}
        number={tie.number}
        first_choices={tie_choices.of_tie(tie, sheet)}
        sheet={sheet}
        on.tie={finish(value)}
        on.close={on.close()}
      />
    }
  }
}

view TieDialog(
  words: Text,
  number: TieNumber,
  first_choices: Choices,
  sheet: Sheet,
  on.tie: Tie,
  on.close,
) {
  var choices = first_choices
  live chosen = @choices.tie(number, sheet)
  live can_tie =
    @chosen is some(tie) and (tie.kind is :highest(_) or tie.figure_if_any(sheet) is not none)

  <dialog.Dialog aria-label={say(:title)} on.close={on.close()}>
    <form on.submit={if @chosen is some(tie) { await on.tie(tie) }}>
      <hgroup>
        <h2>{say(:title)}</h2>
        if not words.is_blank() { <p><q>{words}</q></p> }
      </hgroup>
      <div class="segmented" role="group" aria-label={say(:sort)}>
        for sort in Sort.all {
          <button
            type="button"
            aria-pressed={@choices.sort == sort}
            on.click={@choices.sort = sort}
          >
            {say(sort_label(sort))}
          </button>
        }
      </div>
      <PlaceFields choices={edit @choices} sheet={sheet}/>
      if @choices.sort is not :highest { <RoundingFields choices={edit @choices}/> }
      if @chosen is some(tie) { <Reading tie={tie} sheet={sheet}/> }
      <footer>
        <button class="primary" disabled={not @can_tie}>{say(:tie)}</button>
        <button type="button" on.click={on.close()}>{say(:cancel)}</button>
      </footer>
    </form>
  </dialog.Dialog>
}

view PlaceFields(edit choices: Choices, sheet: Sheet) {
  live columns = sheet.columns.map(name => Text(name))

  <div class="columns choices">
    if @choices.sort is not :total {
      <NameSelect
        label={say(:row)}
        names={sheet.rows.map(row => Text(row.name))}
        chosen={edit @choices.row}
      />
    }
    <NameSelect label={say(:column)} names={@columns} chosen={edit @choices.column}/>
  </div>
  if @columns.size > 1 or @choices.is_growth {
    <label><input type="checkbox" checked={edit @choices.is_growth}/>{say(:is_growth)}</label>
  }
  if @choices.is_growth {
    <NameSelect label={say(:from)} names={@columns} chosen={edit @choices.since}/>
  }
}

view NameSelect(label: Text, names: List<Text>, edit chosen: Text) {
  <label>
    {label}
    <select value={edit @chosen}>
      for name in names { <option value={name}>{name}</option> }
    </select>
  </label>
}

view RoundingFields(edit choices: Choices) {
  <div class="columns choices">
    <label>
      {say(:places)}
      <select value={edit @choices.rounding.places}>
        for places in 0..=4 { <option value="{places}">"{places}"</option> }
      </select>
    </label>
    if not @choices.is_growth {
      <label>
        {say(:scale)}
        <select value={edit @choices.rounding.scale}>
          for scale in Scale.all { <option value={scale.name}>{scale_text(scale)}</option> }
        </select>
      </label>
    }
  </div>
  <label><input type="checkbox" checked={edit @choices.rounding.is_fall}/>{say(:is_fall)}</label>
}

view Reading(tie: Tie, sheet: Sheet) {
  <div class="reading" role="status">
    if tie.figure_if_any(sheet) is some(figure) {
      <small>{say(:will_read)}</small> <strong>{figure}</strong>
    } else if verdict_text(tie.check("", sheet)) is some(problem) {
      <p class="danger">{problem}</p>
    } else {
      <p class="success">{say(:holds)}</p>
    }
    if tie.kind is :highest(row) {
      <Ranking measure={tie.measure} claimed={row} sheet={sheet}/>
    }
  </div>
}
