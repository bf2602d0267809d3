// The screens for adding a table and for revising one.
import calls
import messages
import router
import ../../share/sheet { Sheet, Title }
import ../../src/tables { TiedStory }
import ./layout { Field, Newsroom }
import ./pairing_fields { PairingFields }
import ./sheet_grid { CellGrid, ColumnFields }
import ./tied_stories { TiedStories }
import ./typed_sheet { TypedSheet }

table Say               | text: Literal? {
  new_table             | `New table`
  revise                | `Revise the numbers`
  title                 | `Title`
  source                | `Source`
  source_example        | `The agency, and which release`
  save                  | `Save the table`
  leave                 | `Leave without saving this table?`
  overtaken(name: Text) | `{name} has saved a newer revision since you began.`
  see_theirs            | `See what changed`
  effects               | `If you save these numbers`
  unreadable            | `This will show once the table is fit to save.`
  take_theirs           | `Start again from theirs`
  keep_mine             | `Keep my numbers`
}

Say is translated

view NewTable() at "/tables/new" in Newsroom {
  var typed = typed_sheet.blank()
  var is_saved = false

  fn save(sheet: Sheet) {
    id = await Server.tables.add(sheet)
    @is_saved = true
    await next_draw()
    router.push("/tables/{id}")
  }

  <SheetForm
    heading={say(:new_table)}
    saved={none}
    typed={edit @typed}
    is_unsaved={not @is_saved and @typed != typed_sheet.blank()}
    on.save={await save(value)}
  />
}

view ReviseTable(id: Text) at "/tables/{id}/revise" in Newsroom {
  live latest = await Server.tables.get(id)
  live stories = await Server.tables.tied_stories(id)
  var base = @latest
  var typed = typed_sheet.from_saved(@latest.sheet)
  var fresh_starts = 0  // Each one drops the title and the source that were typed.
  var is_saved = false

  fn save(sheet: Sheet) {
    await Server.tables.revise(id, @base.number, sheet, @typed.pairings())
    @is_saved = true
    await next_draw()
    router.push("/tables/{id}")
  }

  if @latest.number != @base.number and not @is_saved {
    <div class="alert warning row" role="alert">
      {say(:overtaken(@latest.history[0].by))}
      <a href="/tables/{id}" target="_blank">{say(:see_theirs)}</a>
      <button
        class="small end"
        on.click={
          @base = @latest
          @typed = typed_sheet.from_saved(@latest.sheet)
          @fresh_starts += 1
        }
      >
        {say(:take_theirs)}
      </button>
      <button
        class="small"
        on.click={
          @base = @latest
          @typed.rebase(@latest.sheet)
        }
      >
        {say(:keep_mine)}
      </button>
    </div>
  }
  <SheetForm
    key={@fresh_starts}
    heading={say(:revise)}
    saved={@base.sheet}
    typed={edit @typed}
    is_unsaved={not @is_saved and @typed != typed_sheet.from_saved(@base.sheet)}
    on.save={await save(value)}
    stories={@stories}
  />
}

view SheetForm(
  heading: Text,
  saved: Sheet?,
  edit typed: TypedSheet,
  is_unsaved: Bool,
  stories: List<TiedStory> = [],
  on.save: Sheet,
) {
  task ask_before_leaving {
    run while is_unsaved

    await router.ask_before_leaving(say(:leave))
  }

  fn save(title: Title, source: Title) {
    sheet = @typed.read(title, source) catch problem {
      fail calls.invalid(typed_sheet.say(problem))
    }

    await on.save(sheet)
  }

  <title>{heading}</title>
  <header><h1>{heading}</h1><button class="primary" form="sheet">{say(:save)}</button></header>
  <div class.with-aside={not stories.is_empty()}>
    <div class="stack">
      // allow(unchecked-edit): a save names the revision that it began from, and is refused if that's old.
      <form id="sheet" on.submit={await save(form)}>
        <div class="columns">
          <Field label={say(:title)} name="title" value={saved?.title else ""} required/>
          <Field
            label={say(:source)}
            name="source"
            value={saved?.source else ""}
            placeholder={say(:source_example)}
            required
          />
        </div>
        <ColumnFields typed={edit @typed}/>
      </form>
      <PairingFields typed={edit @typed}/>
      <CellGrid typed={edit @typed}/>
    </div>
    if saved is some(sheet) and not stories.is_empty() {
      <Effects stories={stories} typed={@typed} saved={sheet}/>
    }
  </div>
}

view Effects(stories: List<TiedStory>, typed: TypedSheet, saved: Sheet) {
  live revised: Sheet? = some(typed.read(saved.title, saved.source)) catch _ { none }

  <aside class="stack">
    <h2>{say(:effects)}</h2>
    if @revised is some(sheet) {
      <TiedStories stories={stories} sheet={sheet} unsaved={typed.pairings()}/>
    } else {
      <p class="muted">{say(:unreadable)}</p>
    }
  </aside>
}
