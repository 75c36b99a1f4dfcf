// One try at a challenge, in a sea of its own.
import ./challenge { Challenge }
import ./lamps { Tuning }
import ./meter { Meter }
import ./order { Order }
import ./world { World }

pub type Attempt {
  pub readonly challenge: Challenge,
  pub readonly world: World,
  pub readonly meter: Meter = Meter.new(),
}
  claim @world.limits == @challenge.limits and @meter.steps == @world.steps
  // No play gets round a challenge. These go by its name, so that a slip in a table would show.
  claim @world.silt.puffs.is_empty() and @world.lamps.keeper == :player
  claim @challenge is :first_light | :eight_lamps or @world.lamps.is_placed == [true; 12]
  claim if @challenge == :eight_lamps { @world.lamps.is_placed.count(has_lamp => has_lamp) <= 8 }
  claim if @challenge == :too_dim {
    @world.lamps.tuning == Tuning { brightness: 48, green: 74, red: 24 }
  }
  claim if @challenge == :deep_blue {
    @world.lamps.tuning == Tuning { brightness: 65, green: 62, red: 12 }
  }
  claim if @world.hand.grip is :fish(_) { @challenge == :deep_blue }
  claim if @world.hand.grip is :cloud(_, _) or @world.sky.clouds.any(cloud => cloud.is_sent) {
    @challenge == :too_dim
  }

pub fn Attempt.new(challenge: Challenge) -> Attempt {
  claim result.challenge == challenge and result.meter.level == 0 and result.meter.steps == 0
  claim result.world.lamps == challenge.first_lamps() and result.world.hand.grip == :open

  world =
    World.new(time: challenge.opens_at, lamps: challenge.first_lamps(), limits: challenge.limits)
  Attempt { challenge, world }
}

pub fn Attempt.obey(edit self, order: Order) {
  claim @challenge == old @challenge and @meter == old @meter
  claim if old @meter.ending() is not none { identical(self, old self) }

  if @meter.ending() is none { @world.obey(order) }
}

pub fn Attempt.step(edit self) {
  claim @challenge == old @challenge

  // The meter goes by its own sea's tally and sightings, until the end stops them both.
  claim if old @meter.ending() is not none {
    identical(self, old self)
  } else {
    @world.steps == old @world.steps + 1
      and @meter.level
        == if @world.score.times_spotted != old @world.score.times_spotted {
          0
        } else if @world.steps % 2 == 0 and not @world.tally.is_showing {
          old @meter.level + 1
        } else {
          old @meter.level
        }
  }

  if @meter.ending() is not none { return }
  sightings = @world.score.times_spotted
  @world.step()
  @meter.step(not @world.tally.is_showing, @world.score.times_spotted > sightings)
}
