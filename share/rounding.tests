import ./measures { rent }

fn hundredths(style: Rounding, count: Int) -> Text {
  style.print(rent, Ratio { top: count, bottom: 100 })
}

test "a half rounds away from zero, and zero has no sign" {
  tenths = Rounding { places: 1 }
  expect [1_244, 1_245, -1_244, -1_245, -4].map(count => hundredths(tenths, count))
    == ["12.4", "12.5", "-12.4", "-12.5", "0.0"]
}

test "a figure in millions is rounded just once" {
  expect hundredths(Rounding { places: 1, scale: :millions }, 124_999_999) == "1.2"
}

test "a fall is printed without its minus, so a rise gets one" {
  fall = Rounding { places: 1, is_fall: true }
  expect hundredths(fall, -320) == "3.2" and hundredths(fall, 320) == "-3.2"
}
