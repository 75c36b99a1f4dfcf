// The whole world, and the order in which things happen in it. Nothing here needs a GPU.
import shading { Vec2, mix, random, vec2 }
import ./fish { Fish }
import ./hand { Hand }
import ./hunter { Hunter }
import ./jellies
import ./lamps { Lamps, Socket, Tuning }
import ./lattice
import ./score { Score }
import ./sea { Sea }
import ./sight { View }
import ./silt { Silt }
import ./sky { Sky }

pub const steps_per_second = 60
pub const step_seconds: F32 = 1.0 / 60.0

// The world opens in the middle of the morning.
const opening_time: F32 = 62

// `view` is what the eyes in the deep received at the latest tick. A narrow window is centered on
// `focus_x`, which follows the fish, but keeps still while anything is being dragged.
pub type World {
  pub readonly sky: Sky,
  pub readonly sea: Sea,
  pub readonly view: View,
  pub readonly fish: Fish = Fish {},
  pub readonly lamps: Lamps = Lamps {},
  pub readonly hunters: List<Hunter> = [Hunter.new(30, 3.4), Hunter.new(140, 2.6)],
  pub readonly score: Score = Score.new(),
  pub readonly silt: Silt = Silt.new(),
  pub readonly hand: Hand = Hand {},
  pub readonly focus_x: F32 = 88,
  steps: Int = 0,
}

pub fn World.new() -> World {
  sea = Sea.new()
  var world = World { sky: Sky.new(opening_time), view: sea.view(), sea }

  // Fill the sea with light, so that the first picture isn't a dark one.
  for _ in 0..lattice.rows + 8 { world.tick_light() }

  world
}

// The seconds since the first dawn.
pub fn World.time(self) -> F32 { opening_time + F32(@steps) * step_seconds }

// Everything that the player can do.
pub type Order =
  | press(at: Vec2)
  | point(at: Vec2)
  | let_go
  | leave
  | place_lamp(socket: Socket, is_placed: Bool)
  | tune(Tuning)
  | trust_instinct(Bool)

pub fn World.obey(edit self, order: Order) {
  match order {
    :press(at) => @hand.press(at, @fish, @sky, edit @lamps)
    :point(at) => @hand.move(at, @fish, edit @lamps)
    :let_go => @hand.grip = :open
    :leave => @hand = Hand {}
    :place_lamp(socket, is_placed) => @lamps.place(socket, is_placed)
    :tune(tuning) => @lamps.tune(tuning)
    :trust_instinct(is_trusted) => @lamps.keeper = if is_trusted { :instinct } else { :player }
  }
}

// Things move at every step, and the light ticks at every other one.
pub fn World.step(edit self) {
  @steps += 1
  @score.step()
  @sky.step(@time(), step_seconds)
  @hand.step(step_seconds, edit @fish, edit @sky, edit @silt)
  @fish.step(step_seconds, is_calmed: @hand.is_calming(@fish))
  if @hand.grip == :open { @focus_x = mix(@focus_x, @fish.at.x, step_seconds * 3) }
  for edit hunter in @hunters { hunter.step(step_seconds) }
  @shed_silt()
  @silt.step(@time(), step_seconds)
  if @steps % 2 == 0 {
    @tick_light()
    @let_hunters_look()
    @lamps.follow_instinct(Tuning.to_hide(@fish, @sea), @steps / 2)
  }
}

// Now and then a wave lets go of a plume of muddy water, for four seconds.
fn World.shed_silt(edit self) {
  period = 55 * steps_per_second
  (plume, step_in_period) = (@steps / period, @steps % period)
  if 30 * steps_per_second <= step_in_period < 34 * steps_per_second {
    x = mix(30, 130, random(plume + 3)) + F32(step_in_period) * step_seconds * 3 - 90
    @silt.pour(vec2(x, 1), vec2(2, 11))
  }
}

fn World.let_hunters_look(edit self) {
  for edit hunter in @hunters {
    if hunter.look(@view, @fish.at) == :spotted {
      @score.record_sighting()
      @fish.flee(hunter.at.x)
    }
  }

  // If the viewer only wants to watch, the fish learns to look after itself.
  if @lamps.keeper == :nobody and @score.times_spotted >= 2 { @lamps.keeper = :instinct }
}

fn World.tick_light(edit self) {
  @fish.cover(edit @sea.water)
  @silt.cloud(edit @sea.water)
  @sea.tick()
  @sea.let_in_daylight(@sky, @time())
  @lamps.shine(@fish, edit @sea, @sky.sun.lean)
  for jelly in jellies.swarm(@time()) { jelly.shine(edit @sea) }
  @view = @sea.view()
}
