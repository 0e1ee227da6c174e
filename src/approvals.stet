// Reads the list of approvals, and picks the batch that each drawing comes from.
import ./lines { Line }
import ./names { Name }

// One word of an approval: a drawing's name, or a range such as 1..24. The numbers of a range are
// padded with zeros to `width`, so 01..24 has 07 and not 7.
pub type Pick = one(Name) | range(first: Int, last: Int, width: Size)

pub data Approval { line: Int, batch: Name, layer: Name, picks: List<Pick> }

pub fn Pick.has(self, drawing: Name) -> Bool {
  claim result == match self {
    :one(name) => name == drawing
    :range(first, last, width) => any number in max(first, 0)..=last {
      drawing == zero_padded(number, width)
    }
  } by {
    if self is :range(first, last, width) {
      prove every number in max(first, 0)..=last {
        zero_padded(number, width).parse_digits(10) == some(number)
      }
    }
  }

  match self {
    :one(name) => name == drawing
    :range(first, last, width) => {
      number = drawing.bytes.parse_digits(10) else return false
      first <= number <= last and number.zero_pad(width) == drawing
    }
  }
}

pub fn Pick.describe(self) -> Text {
  match self {
    :one(name) => name
    :range(first, last, width) => "{first.zero_pad(width)}..{last.zero_pad(width)}"
  }
}

pub fn Approval.covers(self, layer: Name, drawing: Name) -> Bool {
  @layer == layer and @picks.any(pick => pick.has(drawing))
}

// Returns the batch that has the approved take of a drawing.
pub fn approved_batch(approvals: [Approval], layer: Name, drawing: Name) -> Name? {
  claim (result is none) == every approval in approvals { not approval.covers(layer, drawing) }

  // The latest approval wins.
  claim if result is some(batch) {
    any at in 0..approvals.size {
      approvals[at].batch == batch
        and approvals[at].covers(layer, drawing)
        and every later in at + 1..approvals.size { not approvals[later].covers(layer, drawing) }
    }
  }

  at = try approvals.find_last_where(approval => approval.covers(layer, drawing))
  approvals[at].batch
}

pub fn parse(text: Str) -> List<Approval> { lines.read(text).map(line => parse_approval(line)) }

fn parse_approval(line: Line) -> Approval {
  [batch, layer, _, ..] = line.words else fail line.mistake("expected 'BATCH LAYER DRAWING...'")
  Approval {
    line: line.number,
    batch: line.name(batch),
    layer: line.name(layer),
    picks: line.words[2..].map(word => parse_pick(line, word)),
  }
}

fn parse_pick(line: Line, word: Str) -> Pick {
  (from, some(to)) = word.cut_text("..") else return :one(line.name(word))
  if from.bytes.parse_digits(10) is some(first)
      and to.bytes.parse_digits(10) is some(last)
      and first <= last
      and last.zero_pad(from.size) == to {
    return :range(first, last, from.size)
  }

  fail line.mistake("'{word}' isn't a range such as 1..24 or 001..024")
}
