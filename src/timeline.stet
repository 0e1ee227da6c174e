// Expands one layer's holds and repeats into what it shows at each frame.
import ./names { Name }

// A number of frames, or of times.
pub type Count = Int where it >= 1

// What a layer shows in one frame.
pub type Cel = blank | drawing(Name)

// Adds `length` frames of one cel.
pub fn hold(edit cels: List<Cel>, cel: Cel, length: Count) {
  claim cels.size == (old cels).size + length
  claim every at, shown in cels {
    shown == if at < (old cels).size { (old cels)[at] } else { cel }
  }

  cels.grow_by(length, cel)
}

// Plays the stretch `cels[start..]` again and again, until it has lasted `length` frames in all.
// The last pass may stop partway.
pub fn repeat(edit cels: List<Cel>, start: Size, length: Count) {
  require start < cels.size, cels.size - start <= length

  claim cels.size == start + length
  claim cels[..(old cels).size] == old cels
  claim every at in (old cels).size..cels.size { cels[at] == cels[at - ((old cels).size - start)] }

  period = cels.size - start
  while cels.size - start < length { cels.push(cels[cels.size - period]) }
}

test "a repeat can stop partway through its stretch" {
  var cels = List<Cel>()
  hold(edit cels, :blank, 1)
  hold(edit cels, :drawing("a"), 2)
  hold(edit cels, :drawing("b"), 1)
  repeat(edit cels, 1, 7)
  (a, b) = (Cel.drawing("a"), Cel.drawing("b"))
  expect cels == [:blank, a, a, b, a, a, b, a]
}
