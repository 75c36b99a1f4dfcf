// What the player has asked for, and the visit has yet to carry out.
import shading
import ./visit { Request }

// The hand pours and pulls only as the world steps. So even a tap that's over between two frames
// has to last for this many steps, which is about as long as an ordinary click.
const shortest_press = 6

pub type Inbox { waiting: List<Request> = [], steps_since_press: Int = shortest_press }

pub fn Inbox.new() -> Inbox { Inbox {} }

pub fn Inbox.post(edit self, request: Request) {
  claim identical(self, Inbox { ..old self, waiting: @waiting })
  claim identical(@waiting, old @waiting + [request])

  @waiting.push(request)
}

pub fn Inbox.step(edit self) {
  claim identical(@waiting, old @waiting) and @steps_since_press == old @steps_since_press + 1

  @steps_since_press += 1
}

pub fn Inbox.next_due(edit self) -> Request? {
  // No request is lost, repeated or moved ahead of another.
  claim if result is some(request) {
    identical([request] + @waiting, old @waiting)
  } else {
    identical(self, old self)
  }

  // No press ends before it has had six steps, and once it has, nothing is held back.
  claim @steps_since_press
    == if result is some(:order(:press(_))) { 0 } else { old @steps_since_press }
  claim if result is some(:order(:let_go | :leave)) { old @steps_since_press >= 6 }
  claim if result is none { @waiting.is_empty() or @steps_since_press < 6 }

  if @waiting.is_empty() { return none }
  if @waiting[0] is :order(:let_go | :leave) and @steps_since_press < shortest_press { return none }
  request = @waiting.remove(0)
  if request is :order(:press(_)) { @steps_since_press = 0 }
  request
}

// Gives up every request, even a release that's being held back, and is then as good as new.
pub fn Inbox.take_all(edit self) -> List<Request> {
  claim identical(result, old @waiting) and identical(self, Inbox {})

  replace(edit self, Inbox {}).waiting
}

test "a tap is let go after six steps, and what came after it waits its turn" {
  var inbox = Inbox.new()
  press = Request.order(:press(shading.vec2(40, 20)))
  for request in [press, :order(:let_go), :order(:trust_instinct(true)), :remember] {
    inbox.post(request)
  }

  expect inbox.next_due() == press
  for _ in 0..6 {
    expect inbox.next_due() is none
    inbox.step()
  }

  expect inbox.next_due() == :order(:let_go) and inbox.next_due() == :order(:trust_instinct(true))
  expect inbox.next_due() == :remember and inbox.next_due() is none
}
