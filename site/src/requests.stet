// The way from the page's controls to the visit, which only the loop in game.stet holds.
import ./inbox { Inbox }
import ./order { Order }
import ./seas
import ./visit { Request, Visit }

var waiting = Inbox.new()

// Remember changes no sea, so it's never turned away.
pub fn post(request: Request) {
  if request is :remember or seas.takes_orders() { @waiting.post(request) }
}

pub fn order(next: Order) { post(:order(next)) }

pub fn carry_out_due(edit visit: Visit) {
  while @waiting.next_due() is some(request) { visit.carry_out(request) }
}

pub fn step() { @waiting.step() }

pub fn take_all() -> List<Request> { @waiting.take_all() }
