// Bars for the rows that lead in a measure, so that a person can see how close a claim is.
import ../../share/measures { Measure, Ratio }
import ../../share/rounding { in_detail }
import ../../share/sheet { Sheet }

const leaders_shown = 3

data Bar { key name: Text, figure: Text, percent: Int, is_claimed: Bool }

// The claimed row has a bar too, however far down it is. There are none if a number is missing.
fn bars(measure: Measure, claimed: Str, numbers: Sheet) -> List<Bar> {
  values = measure.values(numbers) catch _ { return [] }
  var order = List<(Size, Ratio)>()
  for at, ranked in values {
    if ranked is some(value) { order.push((at, value)) }
  }

  order.sort_with((a, b) => a.1.is_above(b.1))
  order.truncate(leaders_shown)
  own = numbers.find_row(claimed)
  if own is some(at) and values[at] is some(value) and not order.has((at, value)) {
    order.push((at, value))
  }

  most = as_float(order[0].1)
  order.map(((at, value)) => Bar {
    name: numbers.rows[at].name,
    figure: in_detail(measure, value),
    percent: if most > 0.0 {
      (100.0 * as_float(value) / most).round().to_int_clamped(0, 100)
    } else {
      0
    },
    is_claimed: own == at,
  })
}

fn as_float(exact: Ratio) -> F64 { F64(exact.top) / F64(exact.bottom) }

pub view Ranking(measure: Measure, claimed: Text, sheet: Sheet) {
  <ol class="ranking">
    for bar in bars(measure, claimed, sheet) {
      <li class.claimed={bar.is_claimed}>
        <span>{bar.name}</span> " " <span class="number">{bar.figure}</span>
        <span class="bar" style.width="{bar.percent}%"></span>
      </li>
    }
  </ol>
}
