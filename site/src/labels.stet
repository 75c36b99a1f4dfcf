// Where the strip's labels go. Places and widths are in pixels, along the row that they share.
import ./report { Telltale }

pub data Label { telltale: Telltale, left: Int, width: Size }

// Takes labels that are each centered on their patch, in the order of those, and moves them apart.
pub fn lay_out(centered: [Label], room: Size) -> List<Label> {
  // Each can be read in full, since it's within the row and ends before any later one begins.
  claim every label in result { 0 <= label.left and label.left + label.width <= room }
  claim every later in 0..result.size {
    every earlier in 0..later {
      result[earlier].left + result[earlier].width <= result[later].left
    }
  }

  // If there's room for them all, none is left out, and they keep their order.
  claim if centered.sum(label => label.width) <= room {
    result.size == centered.size
      and every k, label in result { identical(label, Label { ..centered[k], left: label.left }) }
  }

  kept = those_that_fit(centered, room)
  var placed = List<Label>(), edge = 0
  for k, label in kept {
    invariant 0 <= edge and edge + width_of(kept[k..]) <= room
    invariant every other in placed { 0 <= other.left and other.left + other.width <= edge }

    left = max(edge, min(fairest_left(kept[k..]), room - width_of(kept[k..])))
    placed.push(Label { ..label, left })
    edge = left + label.width
  }

  placed
}

fn width_of(labels: [Label]) -> Int { labels.sum(label => label.width) }

fn those_that_fit(labels: [Label], room: Size) -> List<Label> {
  claim width_of(result) <= room
  claim if width_of(labels) <= room { identical(result[..], labels) }

  var kept: List<Label> = labels
  while width_of(kept) > room {
    narrowest =
      kept.find_where(label => kept.all(other => label.telltale.columns <= other.telltale.columns))
    _ = kept.remove(narrowest else panic("labels that don't fit have a narrowest"))
  }

  kept
}

// Where the first label goes if it shares the crowding equally with those that press on it. Labels
// that touch move as one, to the mean of where each would have them start.
fn fairest_left(centered: [Label]) -> Int {
  var fairest = centered[0].left, sum = 0
  for k, label in centered {
    sum += label.left - width_of(centered[..k])
    fairest = min(fairest, sum.floor_div(k + 1))
  }

  fairest
}
