test "comments, empty lines and a Windows editor's marks are dropped" {
  expect read("\u{feff}a  b # c\r\n\n# d\n\te\u{3000}f")
    == [Line { number: 1, words: ["a", "b"] }, Line { number: 4, words: ["e", "f"] }]
}

table Ending | mark: Str {
  lf         | "\n"
  cr_lf      | "\r\n"
  cr         | "\r"
  soft       | "\u{b}"
  page       | "\u{c}"
  next_line  | "\u{85}"
  line       | "\u{2028}"
  paragraph  | "\u{2029}"
}

data Typed { starts_a_file: Bool, has_words: Bool, has_comment: Bool, ending: Ending }

test "each line keeps its own words and number, however it was saved" (typed: List<Typed>) {
  var text = "", expected = List<Line>()
  for index, line in typed {
    if line.starts_a_file { text.add("\u{feff}") }
    if line.has_words {
      text.add("fix {index}")
      expected.push(Line { number: index + 1, words: ["fix", "{index}"] })
    }

    text.add(if line.has_comment { " # why" } else { " " })
    text.add(line.ending.mark)
  }

  expect read(text) == expected
}
