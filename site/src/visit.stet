// The seas of one visit to the page: free play, and any attempt that it's waiting for.
import ./attempt { Attempt }
import ./challenge { Challenge }
import ./world { Order, World }

pub type Choice = free_play | challenge(Challenge)

pub type Visit { pub readonly free: World, pub readonly attempt: Attempt? = none }
  claim @free.limits == :free
  // Nothing is being held in a sea that's waiting.
  claim if @attempt is not none { @free.hand.grip == :open and @free.hand.at is none }

pub fn Visit.new() -> Visit { Visit { free: World.new() } }

// The sea that's on show.
pub fn Visit.world(self) -> read World {
  if @attempt is some(attempt) { attempt.world } else { @free }
}

pub fn Visit.obey(edit self, order: Order) {
  claim if old @attempt is none {
    @attempt is none
  } else {
    @attempt is not none and identical(@free, old @free)
  }

  if edit @attempt is some(attempt) { attempt.obey(order) } else { @free.obey(order) }
}

pub fn Visit.step(edit self) {
  claim if old @attempt is none {
    @attempt is none
  } else {
    @attempt is not none and identical(@free, old @free)
  }

  if edit @attempt is some(attempt) { attempt.step() } else { @free.step() }
}

// The orders that are still waiting were meant for the sea that's being left, and reach no other.
pub fn Visit.change_sea(edit self, choice: Choice, waiting: [Order]) {
  claim if old @attempt is not none { identical(@free, old @free) }

  // With none waiting, leaving free play only lets go.
  claim if waiting.is_empty() { @free.is_same_but_for_hand(old @free) }

  // An attempt starts afresh, whatever was waiting.
  claim match choice {
    :free_play => @attempt is none
    :challenge(challenge) => @attempt is some(attempt)
      and attempt.challenge == challenge
      and attempt.meter.steps == 0
      and attempt.world.lamps == challenge.first_lamps()
      and attempt.world.hand.grip == :open
  }

  if @attempt is none {
    for order in waiting { @free.obey(order) }
    @free.obey(:leave)
  }

  @attempt = match choice {
    :free_play => none
    :challenge(challenge) => Attempt.new(challenge)
  }
}
