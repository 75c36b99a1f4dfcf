// The seas of one visit to the page: free play, and any attempt that it's waiting for.
import ./attempt { Attempt }
import ./challenge { Challenge }
import ./lamps { Setting, has_taken }
import ./order { Order }
import ./world { World }

pub type Choice = free_play | challenge(Challenge)

// Remember and Recall wait their turn with the orders, so that each finds the lamps as the ones
// before it left them.
pub type Request = order(Order) | remember | recall

// `setting` is the one that was last remembered. It belongs to no sea, so it outlasts them.
pub type Visit {
  pub readonly free: World,
  pub readonly attempt: Attempt? = none,
  pub readonly setting: Setting? = none,
}
  claim @free.limits == :free
  // Nothing is being held in a sea that's waiting.
  claim if @attempt is not none { @free.hand.grip == :open and @free.hand.at is none }

pub fn Visit.new() -> Visit {
  claim result.setting is none

  Visit { free: World.new() }
}

// The sea that's on show.
pub fn Visit.world(self) -> read World {
  if @attempt is some(attempt) { attempt.world } else { @free }
}

pub fn Visit.obey(edit self, order: Order) {
  claim @setting == old @setting
  claim if old @attempt is none {
    @attempt is none
  } else {
    @attempt is not none and identical(@free, old @free)
  }

  if edit @attempt is some(attempt) { attempt.obey(order) } else { @free.obey(order) }
}

pub fn Visit.remember(edit self) {
  // It takes the lamps that are on show, and changes nothing in any sea.
  claim @setting is some(setting)
    and setting.is_placed == old @world().lamps.is_placed
    and setting.tuning == old @world().lamps.tuning
  claim identical(self, Visit { ..old self, setting: @setting })

  @setting = @world().lamps.setting()
}

pub fn Visit.recall(edit self) {
  // It changes nothing but the lamps of the sea that's on show, and leaves the setting as it was.
  claim @setting == old @setting and @world().is_same_but_for_lamps(old @world())
  claim if old @attempt is some(before) {
    identical(@free, old @free)
      and @attempt is some(after)
      and after.challenge == before.challenge
      and after.meter == before.meter
  } else {
    @attempt is none
  }

  // The lamps take the setting, unless there's none, they're stuck or the attempt has ended.
  spec is_open = old @attempt is not some(attempt)
    or (attempt.challenge is not :too_dim | :deep_blue and attempt.meter.ending() is none)
  claim if @setting is some(setting) and is_open {
    has_taken(setting, old @world().lamps, @world().lamps, @world().limits)
  } else {
    identical(self, old self)
  }

  // Free play and First light get back exactly what was remembered, whatever lamps they had.
  claim if @setting is some(setting)
      and is_open
      and (old @attempt is not some(attempt) or attempt.challenge == :first_light) {
    @world().lamps.is_placed == setting.is_placed
  }

  if @setting is some(setting) { @obey(:set_lamps(setting)) }
}

pub fn Visit.carry_out(edit self, request: Request) {
  // Only Remember changes the setting, and it changes nothing else.
  claim if request is :remember {
    identical(self, Visit { ..old self, setting: @setting })
  } else {
    @setting == old @setting
  }

  // Nothing reaches free play while it waits, and Recall reaches only the lamps.
  claim if old @attempt is not none { identical(@free, old @free) }
  claim if request is :recall { @world().is_same_but_for_lamps(old @world()) }

  match request {
    :order(order) => @obey(order)
    :remember => @remember()
    :recall => @recall()
  }
}

pub fn Visit.step(edit self) {
  claim @setting == old @setting
  claim if old @attempt is none {
    @attempt is none
  } else {
    @attempt is not none and identical(@free, old @free)
  }

  if edit @attempt is some(attempt) { attempt.step() } else { @free.step() }
}

// Whatever is still waiting was meant for the sea that's being left, and reaches no other.
pub fn Visit.change_sea(edit self, choice: Choice, waiting: [Request]) {
  claim if old @attempt is not none { identical(@free, old @free) }

  // The setting goes along to the next sea.
  claim @setting == old @setting or waiting.any(request => request is :remember)

  // With none waiting, leaving free play only lets go.
  claim if waiting.is_empty() { @free.is_same_but_for_hand(old @free) }

  // An attempt starts afresh, whatever was waiting.
  claim match choice {
    :free_play => @attempt is none
    :challenge(challenge) => @attempt is some(attempt)
      and attempt.challenge == challenge
      and attempt.meter.steps == 0
      and attempt.world.lamps == challenge.first_lamps()
      and attempt.world.hand.grip == :open
  }

  for request in waiting { @carry_out(request) }
  if @attempt is none { @free.obey(:leave) }

  @attempt = match choice {
    :free_play => none
    :challenge(challenge) => Attempt.new(challenge)
  }
}
