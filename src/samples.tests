// Makes plans for tests.
import ./approvals
import ./plans { Delivery, Inventory, Plan }
import ./sheet

// Takes layers such as "A 1 1 . 2; B 1 1 1 1", with a word for each frame and a dot for a blank.
// Each drawing comes from the batch `first`, and its file holds its own name, except that a
// `retake` such as "fix A 2" comes from that batch and holds `retake_holds`.
pub fn plan_of(
  layers: Str,
  retake: Str = "",
  retake_holds: Str = "",
  blank: Str = "clear",
) -> Plan {
  var body = "", approved = "", frames = 0, drawings = Map<Delivery, Text>()
  for layer in layers.split(';') {
    words = layer.words().list()
    frames = words.size - 1
    body.add("layer {words[0]}\n")
    for word in words[1..] {
      body.add(if word == "." { "blank for 1\n" } else { "{word} for 1\n" })
      if word == "." { continue }
      approved.add("first {words[0]} {word}\n")
      drawings[Delivery { batch: "first", layer: words[0], drawing: word }] = word
    }
  }

  if retake.words().list() is [batch, layer, drawing] {
    drawings[Delivery { batch, layer, drawing }] = retake_holds
  }

  timing = sheet.parse("frames {frames}\n{body}")
  found = Inventory { drawings, blank }
  plans.plan(timing, approvals.parse(approved + retake), found) else panic("nothing is missing")
}
