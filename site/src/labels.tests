import ./sight { Patch }

// Here a cell is one pixel, so that a label's telltale tells where it would be centered.
fn label_for(patch: Patch, columns: Int, left: Int, width: Size) -> Label {
  Label { telltale: Telltale { patch, x: F32(left + width / 2), columns }, left, width }
}

fn centered_again(label: Label) -> Label {
  middle = label.telltale.x.to_int() else panic("a telltale is at a whole number")
  Label { ..label, left: middle - label.width / 2 }
}

fn dark(columns: Int, left: Int) -> Label { label_for(:dark, columns, left, 90) }

fn bright(columns: Int, left: Int) -> Label { label_for(:bright, columns, left, 100) }

fn places(centered: [Label], room: Size) -> List<(Int, Int)> {
  lay_out(centered, room).map(label => (label.telltale.columns, label.left))
}

test "two labels that would overlap each give way by half, unless one is at the row's end" {
  expect places([dark(15, 100), bright(12, 170)], 390) == [(15, 90), (12, 180)]
  expect places([dark(15, -20), bright(12, 50), dark(11, 330)], 390)
    == [(15, 0), (12, 90), (11, 300)]
}

test "as the room shrinks, the narrowest patch loses its label first" {
  centered = [dark(20, 0), bright(10, 90), dark(30, 190)]
  expect places(centered, 280) == [(20, 0), (10, 90), (30, 190)]
  expect places(centered, 279) == [(20, 0), (30, 189)]
  expect places(centered, 179) == [(30, 89)] and places(centered, 89) == []
}

// Each is so far on from the one before, so they often crowd each other.
fn centered_on(patches: [(u8, u8, Bool)]) -> List<Label> {
  var centered = List<Label>(), left = -100
  for (step, columns, is_dark) in patches {
    left += Int(step) + 1
    centered.push(if is_dark { dark(columns, left) } else { bright(columns, left) })
  }

  centered
}

test "labels keep their order, and one is only left out for want of room, and after narrower ones" (
  patches: List<(u8, u8, Bool)>,
  room: u8,
) {
  centered = centered_on(patches)
  kept = lay_out(centered, Int(room) * 4).map(centered_again)
  expect kept == centered.filter(label => kept.has(label))

  left_out = centered.filter(label => not kept.has(label))
  widest = left_out.map(label => label.telltale.columns).max() else return
  expect kept.all(label => label.telltale.columns >= widest)
  expect left_out.any(
    label => label.telltale.columns == widest
      and kept.sum(other => other.width) + label.width > Int(room) * 4
  )
}

test "a label is only off its patch's middle if a neighbor or the row's end is in its way" (
  patches: List<(u8, u8, Bool)>,
  room: u8,
) {
  labels = lay_out(centered_on(patches), Int(room) * 4)
  var edge = 0
  for k, label in labels {
    expect label.left >= edge
    if label.left > centered_again(label).left { expect label.left == edge }

    edge = label.left + label.width
    next = labels.get(k + 1)?.left else Int(room) * 4
    expect edge <= next
    if label.left < centered_again(label).left { expect edge == next }
  }
}
