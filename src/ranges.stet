// Sets of frame numbers, kept as the fewest ranges that cover them.
part proofs/ranges

// The first frame is 1.
pub type Frame = Int where it >= 1

data Range { first: Frame, last: Frame }

pub type Ranges { list: List<Range> }
  claim every range in @list { range.first <= range.last }
  claim every at in 1..@list.size { @list[at - 1].last + 1 < @list[at].first }

pub fn Ranges.new() -> Ranges {
  claim every frame: Int { not result.has(frame) }

  Ranges { list: [] }
}

pub spec fn Ranges.has(self, frame: Int) -> Bool {
  any range in @list { range.first <= frame <= range.last }
}

pub fn Ranges.is_empty(self) -> Bool { @list.is_empty() }

// Frames have to be added in rising order.
pub fn Ranges.add(edit self, frame: Frame) {
  require if @list.last() is some(latest) { latest.last < frame }

  claim every other: Int { @has(other) == ((old self).has(other) or other == frame) }

  if @list.last() is some(latest) and latest.last + 1 == frame {
    @list[@list.size - 1].last = frame
  } else {
    @list.push(Range { first: frame, last: frame })
  }
}

// Whether someone who reads text such as "frames 3, 7-9" would find this frame in it.
pub spec fn lists(text: [u8], frame: Int) -> Bool {
  any item in text.parts(',') { item.parts(' ').last() is some(word) and spans(word, frame) }
}

spec fn spans(word: [u8], frame: Int) -> Bool {
  match word.parts('-') {
    [only] => parsed_int(only) is some(number) and number == frame
    [from, to] =>
      parsed_int(from) is some(first) and parsed_int(to) is some(last) and first <= frame <= last
    else => false
  }
}

// Returns text such as "frame 3" or "frames 3, 7-9".
pub fn Ranges.describe(self) -> Text {
  claim every frame: Int { lists(result, frame) == @has(frame) }

  is_single = @list is [only] and only.first == only.last
  noun = if is_single { "frame" } else { "frames" }
  words = @list.map(range => describe_range(range))
  prove every frame: Int { lists(noun + " " + words.join(", "), frame) == @has(frame) } by {
    words_read_back(noun, @list, words, frame)
  }

  "{noun} {words.join(", ")}"
}

pub fn describe_span(first: Frame, last: Frame) -> Text {
  require first <= last

  claim every frame: Int { lists(result, frame) == (first <= frame <= last) }

  Ranges { list: [Range { first, last }] }.describe()
}

fn describe_range(range: Range) -> Text {
  claim result == word_for(range)

  if range.first == range.last { "{range.first}" } else { "{range.first}-{range.last}" }
}

// Groups frames 1 to `count` by a key, leaving out those that have none. `key_at` gets 0 for
// frame 1.
pub fn group<K: Key + Copy + Owned>(count: Size, key_at: fn(Size) -> K?) -> Map<K, Ranges> {
  var groups = Map<K, Ranges>()
  for at in 0..count {
    invariant every _, frames in groups {
      every range in frames.list { range.last <= at }
    }

    if key_at(at) is some(key) { groups.get_or_insert(key, Ranges.new()).add(at + 1) }
  }

  groups
}

test "neighboring frames join into one range" {
  groups = group(7, at => if at == 6 { none } else { "aabaaa"[at] })
  expect groups.map((_, frames) => frames.describe()) == ["frames 1-2, 4-6", "frame 3"]
}
