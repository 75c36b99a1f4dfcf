// One try at a challenge, in a sea of its own.
import ./challenge { Challenge }
import ./meter { Meter }
import ./world { Order, World }

pub type Attempt {
  pub readonly challenge: Challenge,
  pub readonly world: World,
  pub readonly meter: Meter = Meter.new(),
}

pub fn Attempt.new(challenge: Challenge) -> Attempt {
  world =
    World.new(time: challenge.opens_at, lamps: challenge.first_lamps(), limits: challenge.limits)
  Attempt { challenge, world }
}

pub fn Attempt.obey(edit self, order: Order) {
  if @meter.ending() is none { @world.obey(order) }
}

pub fn Attempt.step(edit self) {
  if @meter.ending() is not none { return }
  sightings = @world.score.times_spotted
  @world.step()
  @meter.step(not @world.tally.is_showing, @world.score.times_spotted > sightings)
}
