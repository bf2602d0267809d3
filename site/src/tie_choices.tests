import ../../share/sheet { homes_of }

test "the first guess is a row that the words name as whole words" {
  (words, row) = each(("PAN ocupa el primer lugar", "PAN"), ("El panorama es del PT", "PT"))
  expect guessed(words, homes_of([("PRI", 1), ("PAN", 2), ("PT", 3)])).row == row
}
