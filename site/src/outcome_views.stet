// Counts of what revised numbers have done to published statements.
import messages
import ../../share/wording { Outcome }

table Say                | text: Literal? {
  overturned(count: Int) | `{count, plural, one {overturned claim} other {overturned claims}}`
  changed(count: Int)    | `{count, plural, one {changed figure} other {changed figures}}`
  unchecked              | `can’t be checked`
  harmless(count: Int)   | `{count, plural, one {harmless movement} other {harmless movements}}`
  unchanged              | `unchanged`
}

Say is translated

const worst_first: [Outcome] = [:overturned, :changed, :unchecked, :harmless, :unchanged]

table noun(outcome: Outcome, count: Int) -> Text {
  :overturned | _ => say(:overturned(count))
  :changed    | _ => say(:changed(count))
  :unchecked  | _ => say(:unchecked)
  :harmless   | _ => say(:harmless(count))
  :unchanged  | _ => say(:unchanged)
}

pub view Totals(outcomes: List<Outcome>) {
  <dl class="stats totals">
    for outcome in worst_first {
      count = outcomes.count(it => it == outcome)
      <div class="is-{outcome.name}">
        <dt>{noun(outcome, count)}</dt><dd class.found={count > 0}>"{count}"</dd>
      </div>
    }
  </dl>
}

pub view Tally(outcomes: List<Outcome>) {
  <div class="tally">
    for outcome in worst_first if outcomes.has(outcome) {
      count = outcomes.count(it => it == outcome)
      <span class="is-{outcome.name}" class.flagged={outcome.is_flagged()}>
        "{count} {noun(outcome, count)} "
      </span>
    }
  </div>
}
