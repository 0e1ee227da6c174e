// Why the text for some ranges reads back as the same frames.
part of ranges

spec fn word_for(range: Range) -> [u8] {
  if range.first == range.last {
    decimal(range.first)
  } else {
    decimal(range.first) + "-" + decimal(range.last)
  }
}

proof fn word_reads_back(range: Range, frame: Int) {
  claim spans(word_for(range), frame) == (range.first <= frame <= range.last)
  claim not word_for(range).has(',') and not word_for(range).has(' ')

  // The first number reads back.
  int_reads_back(range.first, 0)
  int_reads_back(range.last, 0)  // So does the last.
}

// `lead` is what comes between the last comma and the word.
proof fn item_reads_back(lead: [u8], range: Range, frame: Int) {
  require not lead.has(',')

  claim lists(lead + " " + word_for(range), frame) == (range.first <= frame <= range.last)

  word_reads_back(range, frame)
  parts_one(lead + " " + word_for(range), ',')
}

proof fn comma_adds_frames(left: [u8], right: [u8], frame: Int) {
  claim lists(left + "," + right, frame) == (lists(left, frame) or lists(right, frame))
}

proof fn words_read_back(noun: [u8], list: [Range], words: [Text], frame: Int) {
  require not noun.has(','), words.size == list.size
  require every at, range in list { words[at] == word_for(range) }

  claim lists(noun + " " + words.join(", "), frame)
    == any range in list { range.first <= frame <= range.last }

  if list.size == 1 {
    item_reads_back(noun, list[0], frame)
  } else if list.size > 1 {
    end = list.size - 1
    (left, right) = (noun + " " + words[..end].join(", "), " " + word_for(list[end]))
    words_read_back(noun, list[..end], words[..end], frame)
    item_reads_back([], list[end], frame)

    // The text is that of the earlier ranges, a comma, and the last range.
    prove noun + " " + words.join(", ") == left + "," + right
    comma_adds_frames(left, right, frame)
  }
}
