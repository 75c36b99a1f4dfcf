fn dark(columns: Int, left: Int) -> Wish { Wish { patch: :dark, columns, left, width: 90 } }

fn bright(columns: Int, left: Int) -> Wish { Wish { patch: :bright, columns, left, width: 100 } }

fn places(wishes: [Wish], room: Size) -> List<(Int, Int)> {
  lay_out(wishes, room).map(label => (label.wish.columns, label.left))
}

test "two labels that would overlap each give way by half, unless one is at the row's end" {
  expect places([dark(15, 100), bright(12, 170)], 390) == [(15, 90), (12, 180)]
  expect places([dark(15, -20), bright(12, 50), dark(11, 330)], 390)
    == [(15, 0), (12, 90), (11, 300)]
}

test "as the room shrinks, the narrowest patch loses its label first" {
  wishes = [dark(20, 0), bright(10, 90), dark(30, 190)]
  expect places(wishes, 280) == [(20, 0), (10, 90), (30, 190)]
  expect places(wishes, 279) == [(20, 0), (30, 189)]
  expect places(wishes, 179) == [(30, 89)] and places(wishes, 89) == []
}

// Each is so far on from the one before, so they often crowd each other.
fn wishes_from(patches: [(u8, u8, Bool)]) -> List<Wish> {
  var wishes = List<Wish>(), left = -100
  for (step, columns, is_dark) in patches {
    left += Int(step) + 1
    wishes.push(if is_dark { dark(columns, left) } else { bright(columns, left) })
  }

  wishes
}

test "labels keep their order, and one is only left out for want of room, and after narrower ones" (
  patches: List<(u8, u8, Bool)>,
  room: u8,
) {
  wishes = wishes_from(patches)
  kept = lay_out(wishes, Int(room) * 4).map(label => label.wish)
  expect kept == wishes.filter(wish => kept.has(wish))

  left_out = wishes.filter(wish => not kept.has(wish))
  widest = left_out.map(wish => wish.columns).max() else return
  expect kept.all(wish => wish.columns >= widest)
  expect left_out.any(
    wish => wish.columns == widest and kept.sum(other => other.width) + wish.width > Int(room) * 4
  )
}

test "a label is only off its patch's middle if a neighbor or the row's end is in its way" (
  patches: List<(u8, u8, Bool)>,
  room: u8,
) {
  labels = lay_out(wishes_from(patches), Int(room) * 4)
  var edge = 0
  for k, label in labels {
    expect label.left >= edge
    if label.left > label.wish.left { expect label.left == edge }

    edge = label.left + label.wish.width
    next = labels.get(k + 1)?.left else Int(room) * 4
    expect edge <= next
    if label.left < label.wish.left { expect edge == next }
  }
}
