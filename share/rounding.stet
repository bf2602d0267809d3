// How a story prints a figure.
import ./meaning { as_fraction, spelled }
import ./measures { Measure, Ratio }
import ./numbers

pub type Places = Size where it <= 4

pub table Scale | size: Int {
  ones          | 1
  thousands     | 1_000
  millions      | 1_000_000
  billions      | 1_000_000_000
}

// `is_fall` is for words such as "fell by 3.2%", which print -3.2 with its sign turned round.
pub data Rounding { places: Places = 0, scale: Scale = :ones, is_fall: Bool = false }

// The figure as the story prints it. Two figures differ just when their rounded values do.
pub fn Rounding.print(self, measure: Measure, exact: Ratio) -> Text {
  claim result == spelled(meaning.rounded(self, measure, as_fraction(exact)), @places)

  prove 10.power(@places) == [1, 10, 100, 1_000, 10_000][@places]
  percent = if measure.since is none { 1 } else { 100 }
  rounded = nearest(exact.top * percent * 10.pow(@places), exact.bottom * @scale.size)
  numbers.written(if @is_fall { -rounded } else { rounded }, @places)
}

// For the newsroom, which gets a number in full, and a percent change to two decimals.
pub fn in_detail(measure: Measure, exact: Ratio) -> Text {
  if measure.since is not none { return "{Rounding { places: 2 }.print(measure, exact)}%" }
  numbers.in_full(exact.top)
}

// The whole number that's nearest to top / bottom. A half goes away from zero.
fn nearest(top: i128, bottom: i128) -> i128 {
  require bottom > 0
  claim result == meaning.whole_steps(top, bottom)
  claim if top >= 0 { -bottom < 2 * (result * bottom - top) <= bottom }
  claim if top < 0 { -bottom <= 2 * (result * bottom - top) < bottom }

  size = (2 * top.abs() + bottom) / (2 * bottom)
  if top < 0 { -size } else { size }
}
