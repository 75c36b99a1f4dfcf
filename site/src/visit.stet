// The seas of one visit to the page: free play, and any attempt that it's waiting for.
import ./attempt { Attempt }
import ./challenge { Challenge }
import ./world { Order, World }

pub type Choice = free_play | challenge(Challenge)

pub type Visit { pub readonly free: World, pub readonly attempt: Attempt? = none }

pub fn Visit.new() -> Visit { Visit { free: World.new() } }

// The sea that's on show.
pub fn Visit.world(self) -> read World {
  if @attempt is some(attempt) { attempt.world } else { @free }
}

pub fn Visit.obey(edit self, order: Order) {
  if edit @attempt is some(attempt) { attempt.obey(order) } else { @free.obey(order) }
}

pub fn Visit.step(edit self) {
  if edit @attempt is some(attempt) { attempt.step() } else { @free.step() }
}

// The orders that are still waiting were meant for the sea that's being left, so they go to it.
pub fn Visit.change_sea(edit self, choice: Choice, waiting: [Order]) {
  if @attempt is none {
    for order in waiting { @free.obey(order) }
    @free.obey(:leave)
  }

  @attempt = match choice {
    :free_play => none
    :challenge(challenge) => Attempt.new(challenge)
  }
}
