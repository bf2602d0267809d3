// Where a person says which of a revision's new names are old rows and columns, renamed.
import messages
import ../../share/pairings { Axis }
import ../../share/sheet { Name }
import ./typed_sheet { TypedSheet }

table Say            | text: Literal? {
  title              | `Names that this revision loses`
  hint               | `If one was only renamed, choose its new name, and every story will follow it.`
  row(name: Text)    | `Row “{name}”`
  column(name: Text) | `Column “{name}”`
  gone               | `It has gone`
}

Say is translated

pub view PairingFields(edit typed: TypedSheet) {
  if Axis.all.all(axis => @typed.lost(axis).is_empty()) { return }
  <div class="card stack pairings">
    <hgroup><h2>{say(:title)}</h2><p>{say(:hint)}</p></hgroup>
    <div class="columns">
      for axis in Axis.all { <LostNames axis={axis} typed={edit @typed}/> }
    </div>
    if @typed.paired_twice() is some(name) {
      <p class="alert danger">{typed_sheet.say(:paired_twice(name))}</p>
    }
  </div>
}

view LostNames(axis: Axis, edit typed: TypedSheet) {
  live gained = Set.of(@typed.gained(axis))
  live chosen = @typed.pairings().filter(it => it.axis == axis)

  for was in @typed.lost(axis) {
    <label>
      {say(if axis is :row { :row(was) } else { :column(was) })}
      <select
        value={@chosen.first_where(it => it.was == was).map(it => Text(it.now)) else ""}
        on.change={@typed.pair(axis, was, Name.of(value))}
      >
        <option value="">{say(:gone)}</option>
        for name in @gained { <option value={name}>{name}</option> }
      </select>
    </label>
  }
}
