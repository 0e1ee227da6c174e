// Sets of frame numbers, kept as the fewest ranges that cover them.

data Range { first: Int, last: Int }

pub type Ranges { list: List<Range> }
  claim every range in @list { range.first <= range.last }
  claim every at in 1..@list.size { @list[at - 1].last + 1 < @list[at].first }

pub fn Ranges.new() -> Ranges {
  claim every frame: Int { not result.has(frame) }

  Ranges { list: [] }
}

pub spec fn Ranges.has(self, frame: Int) -> Bool {
  any range in @list { range.first <= frame <= range.last }
}

pub fn Ranges.is_empty(self) -> Bool { @list.is_empty() }

// Frames have to be added in rising order.
pub fn Ranges.add(edit self, frame: Int) {
  require if @list.last() is some(latest) { latest.last < frame }

  claim every other: Int { @has(other) == ((old self).has(other) or other == frame) }

  if @list.last() is some(latest) and latest.last + 1 == frame {
    @list[@list.size - 1].last = frame
  } else {
    @list.push(Range { first: frame, last: frame })
  }
}

// Returns text such as "frame 3" or "frames 3, 7-9".
pub fn Ranges.describe(self) -> Text {
  is_single = @list is [only] and only.first == only.last
  noun = if is_single { "frame" } else { "frames" }
  "{noun} {@list.map(range => describe_range(range)).join(", ")}"
}

pub fn describe_span(first: Int, last: Int) -> Text {
  require first <= last

  Ranges { list: [Range { first, last }] }.describe()
}

fn describe_range(range: Range) -> Text {
  if range.first == range.last { "{range.first}" } else { "{range.first}-{range.last}" }
}

// Groups frames 1 to `count` by a key, leaving out those that have none. `key_at` gets 0 for
// frame 1.
pub fn group<K: Key + Copy + Owned>(count: Int, key_at: fn(Size) -> K?) -> Map<K, Ranges> {
  var groups = Map<K, Ranges>()
  for at in 0..count {
    if key_at(at) is some(key) { groups.get_or_insert(key, Ranges.new()).add(at + 1) }
  }

  groups
}

test "neighboring frames join into one range" {
  groups = group(7, at => if at == 6 { none } else { "aabaaa"[at] })
  expect groups.map((_, frames) => frames.describe()) == ["frames 1-2, 4-6", "frame 3"]
}
