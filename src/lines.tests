test "comments, empty lines and a Windows editor's marks are dropped" {
  expect read("\u{feff}a  b # c\r\n\n# d\n\te\u{3000}f")
    == [Line { number: 1, words: ["a", "b"] }, Line { number: 4, words: ["e", "f"] }]
}

table Ending | mark: Str {
  lf         | "\n"
  cr_lf      | "\r\n"
  cr         | "\r"
  soft       | "\u{b}"
  page       | "\u{c}"
  next_line  | "\u{85}"
  line       | "\u{2028}"
  paragraph  | "\u{2029}"
}

data Typed { starts_a_file: Bool, has_words: Bool, has_comment: Bool, ending: Ending }

test "each line keeps its own words and number, however it was saved" (typed: List<Typed>) {
  var text = "", expected = List<Line>()
  for index, line in typed {
    if line.starts_a_file { text.add("\u{feff}") }
    if line.has_words {
      text.add("fix {index}")
      expected.push(Line { number: index + 1, words: ["fix", "{index}"] })
    }

    text.add(if line.has_comment { " # why" } else { " " })
    text.add(line.ending.mark)
  }

  expect read(text) == expected
}

table Hash | mark: Str {
  narrow   | "#"
  wide     | "＃"
}

table Gap | mark: Str {
  joined  | ""
  space   | " "
  tab     | "\t"
  wide    | "\u{3000}"
}

// A line's first remark starts its comment, and any others are inside that.
data Remark { gap: Gap, hash: Hash, text: Text }
data Remarked { word_count: WordCount, remarks: List<Remark>, ending: Ending }
type WordCount = Int where 0 <= it <= 3

fn on_one_line(text: Str) -> Text {
  var line = Text(text)
  for ending in Ending.all { line = line.replace(ending.mark, " ") }
  line
}

test "nothing in a comment is read, and nothing before it is lost" (typed: List<Remarked>) {
  // The last word has characters that look like the wide mark, or share its first bytes.
  sample: List<Text> = ["fix", "口", "２♯＄"]
  var text = "", expected = List<Line>()
  for index, line in typed {
    words = sample[..line.word_count]
    if not words.is_empty() { expected.push(Line { number: index + 1, words }) }

    var written = words.join(" ")
    for remark in line.remarks {
      written.add("{remark.gap.mark}{remark.hash.mark}{on_one_line(remark.text)}")
    }

    // With nothing between them, a CR and an LF would be one ending.
    text.add("{if written.is_empty() { " " } else { written }}{line.ending.mark}")
  }

  expect read(text) == expected
}
