// Where the strip's labels go. Places and widths are in pixels, along the row that they share.
import ./sight { Patch }

// A label that's `width` wide, for a patch of so many `columns`. At `left` it would be centered.
pub data Wish { patch: Patch, columns: Int, left: Int, width: Size }

pub data Label { wish: Wish, left: Int }

// The wishes are in the order of their patches.
pub fn lay_out(wishes: [Wish], room: Size) -> List<Label> {
  // Each can be read in full, since it's within the row and ends before any later one begins.
  claim every label in result { 0 <= label.left and label.left + label.wish.width <= room }
  claim every later in 0..result.size {
    every earlier in 0..later {
      result[earlier].left + result[earlier].wish.width <= result[later].left
    }
  }

  // If there's room for them all, none is left out, and they keep their order.
  claim if wishes.sum(wish => wish.width) <= room { result.map(label => label.wish) == wishes }

  kept = those_that_fit(wishes, room)
  var placed = List<Label>(), edge = 0
  for k, wish in kept {
    invariant 0 <= edge and edge + width_of(kept[k..]) <= room
    invariant every label in placed { 0 <= label.left and label.left + label.wish.width <= edge }

    left = max(edge, min(fairest_left(kept[k..]), room - width_of(kept[k..])))
    placed.push(Label { wish, left })
    edge = left + wish.width
  }

  placed
}

fn width_of(wishes: [Wish]) -> Int { wishes.sum(wish => wish.width) }

fn those_that_fit(wishes: [Wish], room: Size) -> List<Wish> {
  claim width_of(result) <= room
  claim if width_of(wishes) <= room { result == wishes }

  var kept: List<Wish> = wishes
  while width_of(kept) > room {
    narrowest = kept.find_where(wish => kept.all(other => wish.columns <= other.columns))
    _ = kept.remove(narrowest else panic("labels that don't fit have a narrowest"))
  }

  kept
}

// Where the first label goes if it shares the crowding equally with those that press on it. Labels
// that touch move as one, to the mean of where each would have them start.
fn fairest_left(wishes: [Wish]) -> Int {
  var fairest = wishes[0].left, sum = 0
  for k, wish in wishes {
    sum += wish.left - width_of(wishes[..k])
    fairest = min(fairest, sum.floor_div(k + 1))
  }

  fairest
}
