test "marked words are told from the rest" {
  expect pieces("up [[2|12.5]]%")
    == [Piece { words: "up " }, Piece { words: "12.5", tie: 2 }, Piece { words: "%" }]
  expect plain("[[1|Yucatán led]] [[[2|12.5]]] [sic]") == "Yucatán led [12.5] [sic]"
}

test "a mark that's damaged is noticed" {
  expect has_broken_mark(each("[2|5]]", "[[2|5]", "[[25]]", "[[x|5]]", "[[2| ]]", "[[2|a\nb]]"))
  expect not has_broken_mark("[[2|5]] and [sic]")
}

type Token = open | close | bar | digit | word

test "reading a text loses none of it" (tokens: List<Token>) {
  text = tokens.map(token => ["[", "]", "|", "[[1", "ñ]]"][Int(token)]).join("")
  expect pieces(text).map(piece => piece.marked()).join("") == text
}
