// Reads the BUILD and FRAMES of `done` and `todo`. What they may be depends on the last build.
import ./timeline { Count }

pub data BadArgument { message: Text }

pub fn build_number(word: Str, latest: Int) -> Int {
  claim if succeeds { 1 <= result <= latest }

  if word.parse_digits(10) is some(number) and 1 <= number <= latest { return number }
  fail BadArgument { message: "BUILD has to be from 1 to {latest}, and not '{word}'" }
}

// Says whether the arguments name each frame of a shot, starting with frame 1.
pub fn frames(arguments: [Text], length: Count) -> List<Bool> {
  claim if succeeds { result.size == length }

  words = arguments.join(" ").replace(",", " ").words().map(word => Text(word))
  if words.is_empty() { fail BadArgument { message: "FRAMES is missing" } }
  if words is ["all"] { return List.filled(length, true) }

  // The end of the longest range that starts at each frame, so that overlaps take no extra time.
  var ends = List.filled(length, 0)
  for word in words {
    (first, last) = span(word, length)
    ends[first - 1] = max(ends[first - 1], last)
  }

  var named = List<Bool>(), reach = 0
  for at, end in ends {
    reach = max(reach, end)
    named.push(at < reach)
  }

  named
}

// The same for `todo`, where no FRAMES at all means the whole shot.
pub fn frames_or_all(arguments: [Text], length: Count) -> List<Bool> {
  claim if succeeds { result.size == length }
  claim if arguments.is_empty() {
    succeeds and every is_named in result { is_named }
  } else {
    if succeeds {
      last frames(words, _) returned named and words == arguments and result == named
    }
  }

  if arguments.is_empty() { List.filled(length, true) } else { frames(arguments, length) }
}

// Reads a word such as "7" or "7-9".
fn span(word: Str, length: Count) -> (Int, Int) {
  claim if succeeds { 1 <= result.0 <= result.1 <= length }

  (from, to) = word.cut('-')
  (some(first), some(last)) = (from.parse_digits(10), (to else from).parse_digits(10))
    else fail BadArgument { message: "'{word}' isn't a frame, or a range such as 7-9" }
  if first > last { fail BadArgument { message: "'{word}' runs backward" } }
  if first < 1 or last > length {
    fail BadArgument { message: "'{word}' is outside the shot, which ends at frame {length}" }
  }

  (first, last)
}
