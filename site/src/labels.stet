// Where the strip's labels go. Places and widths are in pixels, along the row that they share.
import ./sight { Patch }

// A label that's `width` wide, for a patch of so many `columns`. At `left` it would be centered.
pub data Wish { patch: Patch, columns: Int, left: Int, width: Size }

pub data Label { wish: Wish, left: Int }

// The wishes are in the order of their patches.
pub fn lay_out(wishes: [Wish], room: Size) -> List<Label> {
  // Each can be read in full, since it's within the row and ends before any later one begins.
  claim every label in result { 0 <= label.left and label.left + label.wish.width <= room }
  claim every later in 0..result.size {
    every earlier in 0..later {
      result[earlier].left + result[earlier].wish.width <= result[later].left
    }
  }

  // If there's room for them all, none is left out, and they keep their order.
  claim if wishes.sum(wish => wish.width) <= room { result.map(label => label.wish) == wishes }

  wishes.map(wish => Label { wish, left: wish.left })
}
