// What the timing sheet and the list of approvals have in common: lines of words, with comments.
import ./names { Name }

pub data Line { number: Int, words: List<Text> }

// Something wrong in a file. It has no line if it's about the file as a whole.
pub data Mistake { line: Int?, message: Text }

// Returns the lines that have any words, without their comments.
pub fn read(text: Str) -> List<Line> {
  var found = List<Line>()
  for index, line in with_plain_endings(text).lines() {
    // A file that's appended brings its byte order mark. A Japanese keyboard types a wide space
    // and a wide ＃.
    plain = line.trim_prefix("\u{feff}").replace("\u{3000}", " ").replace("\u{ff03}", "#")
    words = plain.cut('#').0.words().map(word => Text(word))
    if not words.is_empty() { found.push(Line { number: index + 1, words }) }
  }

  found
}

// All the other ways to end a line in Unicode. CR LF has to come before CR.
const other_endings: List<Text> = ["\r\n", "\r", "\u{b}", "\u{c}", "\u{85}", "\u{2028}", "\u{2029}"]

fn with_plain_endings(text: Str) -> Text {
  var plain = Text(text)
  for ending in other_endings { plain = plain.replace(ending, "\n") }
  plain
}

pub fn Line.mistake(self, message: Str) -> Mistake { Mistake { line: @number, message } }

pub fn Line.name(self, word: Str) -> Name {
  Name.of(word) else fail @mistake("'{word}' isn't a name: use letters, digits, _ and -")
}

// Whether a line can give this word as a name. A wide ＃ in it would start a comment.
pub fn can_name(word: Str) -> Bool { names.is_name(word) and not word.contains("\u{ff03}") }
