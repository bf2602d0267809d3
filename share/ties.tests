import ./comparison { unpaired }
import ./measures { rent, rise }
import ./sheet { Number, rents, rents_of, with_summary }

pub const fastest = Tie { number: 1, measure: rise, kind: :highest("Yucatán"), direction: :rise }

pub const jaliscos_rise = Tie {
  number: 2,
  measure: rise,
  kind: :value("Jalisco"),
  rounding: Rounding { places: 1 },
}

pub const all_rents = Tie {
  number: 3,
  measure: rent,
  kind: :total,
  rounding: Rounding { scale: :thousands },
}

test "a figure is flagged when its rounded value changes, and not just before" {
  expect jaliscos_rise.check("10.0", rents(jalisco: each(10_995, 11_004.9999))) is :holds
  expect jaliscos_rise.check("10.0", rents(jalisco: 11_005)) == :changed("10.1")
  expect jaliscos_rise.check("10.0", rents(jalisco: 10_994.9999)) == :changed("9.9")
  expect all_rents.check("41", rents(jalisco: 11_499)) is :holds
  expect all_rents.check("41", rents(jalisco: 11_500)) == :changed("42")
}

test "a claim of being highest fails on a tie" {
  expect fastest.check("", rents(jalisco: 11_249.9999)) is :holds
  expect fastest.check("", rents(jalisco: 11_250)) == :tied(["Jalisco"])
  expect fastest.check("", rents(jalisco: 11_250.0001)) == :overtaken(["Jalisco"])
  expect fastest.check("", rents(10_500, 8_000)) == :overtaken(["Jalisco", "Nuevo León"])
}

test "a zero that goes missing is flagged, though counting it as zero would change nothing" {
  (with_zero, without) = (rents(jalisco: 0), rents(jalisco: none))
  (tie, words) = each((fastest, ""), (jaliscos_rise, "-100.0"), (all_rents, "30"))
  expect tie.check(words, with_zero) is :holds
  expect tie.check(words, without) == :incalculable(:missing("Jalisco"))
}

test "putting the rows in another order moves nothing" {
  shuffled = Sheet { ..rents(), rows: rents().rows.reversed() }
  (tie, words) = each((fastest, ""), (jaliscos_rise, "10.0"), (all_rents, "41"))
  expect tie.check(words, shuffled) is :holds and not tie.has_moved(rents(), shuffled)
}

test "a tie has moved only if its own numbers have" {
  revised = rents(yucatan: 9_001)
  expect fastest.has_moved(rents(), revised) and all_rents.has_moved(rents(), revised)
  expect not jaliscos_rise.has_moved(rents(), revised)
}

test "a summary changes no verdict, and moves nothing, as it comes or goes" (
  start: Number?,
  end: Number?,
) {
  plain = rents(jalisco: each(11_000, 11_250, 12_000))
  extended = with_summary(plain, "Nacional", [start, end])
  (tie, words) =
    each((fastest, ""), (all_rents, "41"), (Tie { ..jaliscos_rise, kind: :total }, "7.9"))
  expect tie.check(words, extended) == tie.check(words, plain)
  expect not tie.has_moved(plain, extended) and unpaired(extended, plain).lost_row is none
}

test "a summary has a value and a percent change, but no rank" {
  extended = with_summary(rents(), "Norte", [100, 150])
  expect Tie { number: 1, measure: rent, kind: :value("Norte") }.check("150", extended) is :holds
  expect Tie { ..jaliscos_rise, kind: :value("Norte") }.check("50.0", extended) is :holds
  expect Tie { ..fastest, kind: :highest("Norte") }.check("", extended)
    == :incalculable(:summary("Norte"))
}

// The range is small, so that ties are common.
type Small = Int where -2 <= it <= 2

test "verdicts match a plain model" (a: Small?, b: Small?, c: Small?) {
  cells = [a, b, c].map(cell => cell.map(number => Number(number)))
  numbers = rents_of([("A", 1, cells[0]), ("B", 1, cells[1]), ("C", 1, cells[2])])
  highest = Tie { number: 1, measure: each(rent, rise), kind: :highest("B") }.check("", numbers)
  total = Tie { number: 2, measure: rent, kind: :total }.check("1", numbers)

  (some(x), some(y), some(z)) = (a, b, c) else {
    expect highest is :incalculable(_) and total is :incalculable(_)
    return
  }

  expect (highest is :holds) == (y > max(x, z))
  expect (highest is :tied(_)) == (y == max(x, z))
  expect total == if x + y + z == 1 { :holds } else { :changed("{x + y + z}") }
}
