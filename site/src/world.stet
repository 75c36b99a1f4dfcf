// The whole world, and the order in which things happen in it. Nothing here needs a GPU.
import shading { Vec2, mix, random, vec2 }
import ./fish { Fish }
import ./hand { Hand, Target }
import ./hunter { Hunter, is_in_range }
import ./jellies
import ./lamps { Lamps, Setting, Socket, Tuning }
import ./lattice
import ./light { Light }
import ./limits { Limits }
import ./score { Score }
import ./sea { Sea }
import ./sight { View }
import ./silt { Silt }
import ./sky { Cloud, Sky }
import ./tally { Tally, has_patch_under, is_exposed }
import ./timing { step_seconds, steps_per_second, steps_per_tick }

// Free play opens in the middle of the morning.
const opening_time: F32 = 62

// `view` is what the eyes in the deep received at the latest tick. A narrow window is centered on
// `focus_x`, which follows the fish, but keeps still while anything is being dragged.
pub type World {
  pub readonly sky: Sky,
  pub readonly sea: Sea,
  pub readonly view: View,
  pub readonly fish: Fish = Fish {},
  pub readonly lamps: Lamps = Lamps {},
  pub readonly hunters: List<Hunter> = [Hunter.new(30, 3.4), Hunter.new(140, 2.6)],
  pub readonly score: Score = Score.new(),
  pub readonly tally: Tally = Tally.new(),
  pub readonly silt: Silt = Silt.new(),
  pub readonly hand: Hand = Hand {},
  pub readonly focus_x: F32 = 88,
  pub readonly limits: Limits,
  opened_at: F32,
  pub readonly steps: Int = 0,
}
  // The view is never out of date, so the hunters and the strip go by the packets in the sea.
  claim @sea.is_seen_as(@view)
  // Whatever orders it has been given, it's within its limits.
  claim @hand.grip.is_within(@limits) and @lamps.count() <= @limits.most_lamps
  claim @limits.may_move_clouds or every cloud in @sky.clouds { not cloud.is_sent }
  claim @limits.has_instinct() or @lamps.keeper == :player
  claim @limits.has_silt() or @silt.puffs.is_empty()

pub fn World.new(
  time: F32 = opening_time,
  lamps: Lamps = Lamps {},
  limits: Limits = :free,
) -> World {
  require lamps.count() <= limits.most_lamps and (limits.has_instinct() or lamps.keeper == :player)
  claim result.limits == limits and result.lamps == lamps and result.steps == 0
  claim result.hand.grip == :open
  claim result.score.times_spotted == 0 and result.score.best == 0
  claim every hunter in result.hunters { hunter.watch.suspicion == 0 }
  claim result.tally.count == 30 and result.tally.is_showing

  sea = Sea.new()
  var world = World { sky: Sky.new(time), view: sea.view(), sea, lamps, limits, opened_at: time }

  // Fill the sea with light, so that the first picture isn't a dark one.
  for _ in 0..lattice.rows + 8 { world.tick_light() }

  world
}

// The seconds since the first dawn.
pub fn World.time(self) -> F32 { @opened_at + F32(@steps) * step_seconds }

// What a press would act on, where the hand is now.
pub fn World.pointed_at(self) -> Target? { @hand.target(@fish, @limits) }

// Everything that the player can do to a sea.
pub type Order =
  | press(at: Vec2)
  | point(at: Vec2)
  | let_go
  | leave
  | place_lamp(socket: Socket, is_placed: Bool)
  | tune(Tuning)
  | set_lamps(Setting)
  | trust_instinct(Bool)
  | cover_sun

// What a press does depends on where it is, so the hand keeps to the limits by itself.
fn is_allowed(order: Order, limits: Limits) -> Bool {
  claim if limits == :free { result and limits.most_lamps == 12 }

  match order {
    :press(_) | :point(_) | :let_go | :leave => true
    :place_lamp(_, _) => limits.may_place
    :tune(_) | :set_lamps(_) => limits.may_tune
    :trust_instinct(_) => limits.has_instinct()
    :cover_sun => limits.may_move_clouds
  }
}

pub fn World.obey(edit self, order: Order) {
  // An order only moves the hand, changes the lamps or sends a cloud. So none counts a sighting, or
  // undoes one.
  claim if not is_allowed(order, @limits) {
    identical(self, old self)
  } else if order is :cover_sun {
    identical(self, World { ..old self, sky: @sky }) and has_sent_nearest(old @sky, @sky)
  } else if order is :set_lamps(_) {
    @is_same_but_for_lamps(old self)
  } else {
    identical(self, World { ..old self, hand: @hand, lamps: @lamps })
  }

  // No order gets round the limits, whether it comes from a control or the hand.
  claim @limits.may_place or @lamps.is_placed == old @lamps.is_placed
  claim @limits.may_tune or @lamps.tuning == old @lamps.tuning

  // Once an order has changed a lamp, they're the player's, until the switch hands them over.
  claim order is :trust_instinct(_) or @lamps.keeper == :player or @lamps == old @lamps
  claim @lamps.keeper == :player
    or (@lamps.is_placed == old @lamps.is_placed and @lamps.tuning == old @lamps.tuning)

  // Each order changes just the part of the lamps that it names.
  spec has_room = old @limits.most_lamps == 12 or old @lamps.count() < old @limits.most_lamps
  claim not is_allowed(order, @limits) or match order {
    :place_lamp(socket, is_placed) => {
      @lamps.tuning == old @lamps.tuning and every k, has_lamp in @lamps.is_placed {
        has_lamp
          == if k == socket and (has_room or not is_placed) {
            is_placed
          } else {
            old @lamps.is_placed[k]
          }
      }
    }
    :tune(tuning) => @lamps == Lamps { ..old @lamps, tuning, keeper: :player }
    :set_lamps(setting) => has_taken(setting, old @lamps, @lamps, @limits)
    :trust_instinct(true) => @lamps == Lamps { ..old @lamps, keeper: :instinct }
    :trust_instinct(false) => @lamps == Lamps { ..old @lamps, keeper: :player }
    :press(_) | :point(_) if @hand.grip is :lamps(_) => @lamps.tuning == old @lamps.tuning
    else => @lamps == old @lamps
  }

  if not is_allowed(order, @limits) { return }
  match order {
    :press(at) => @hand.press(at, @fish, @sky, edit @lamps, @limits)
    :point(at) => @hand.move(at, @fish, edit @lamps, @limits)
    :let_go => @hand.grip = :open
    :leave => @hand = Hand {}
    :place_lamp(socket, is_placed) => @lamps.place(socket, is_placed, @limits.most_lamps)
    :tune(tuning) => @lamps.tune(tuning)
    :set_lamps(setting) => {
      if @limits.may_place { @lamps.place_only(setting.is_placed, @limits.most_lamps) }
      @lamps.tune(setting.tuning)
    }
    :trust_instinct(is_trusted) => @lamps.keeper = if is_trusted { :instinct } else { :player }
    :cover_sun => @sky.send_cloud()
  }
}

pub spec fn World.is_same_but_for_hand(self, before: World) -> Bool {
  identical(self, World { ..before, hand: @hand })
}

pub spec fn World.is_same_but_for_lamps(self, before: World) -> Bool {
  identical(self, World { ..before, lamps: @lamps })
}

// The lamps are the player's, and have the setting's tuning. Where lamps may be placed, they're
// just those of the setting, or as many as are allowed, counting from the tail.
pub spec fn has_taken(setting: Setting, before: Lamps, after: Lamps, limits: Limits) -> Bool {
  after.keeper == :player
    and after.tuning == setting.tuning
    and if limits.may_place {
      every k, has_lamp in after.is_placed {
        has_lamp
          == (setting.is_placed[k]
            and setting.is_placed[..k].count(is_placed => is_placed) < limits.most_lamps)
      }
    } else {
      after.is_placed == before.is_placed
    }
}

// The cloud that's nearest the sun has been sent, and the rest of the sky is as it was.
spec fn has_sent_nearest(before: Sky, after: Sky) -> Bool {
  nearest = before.cloud_nearest(before.sun.at)
  identical(after.sun, before.sun)
    and after.clouds.size == before.clouds.size
    and every k, cloud in before.clouds {
      identical(
        after.clouds[k],
        if k == nearest { Cloud { ..cloud, is_sent: true } } else { cloud },
      )
    }
}

// Things move at every step, and the light ticks at every other one.
pub fn World.step(edit self) {
  spec spotted_before = old @score.times_spotted
  spec unseen_before = old @score.unseen
  spec is_tick = (old @steps + 1) % 2 == 0
  claim @steps == old @steps + 1 and @hunters.size == old @hunters.size and @limits == old @limits

  // The light ticks once in every two steps, and nothing else moves a packet or takes one away.
  claim if is_tick { has_ticked(old @sea, @sea) } else { identical(@sea, old @sea) }

  // The fish is never spotted unless a hunter near it has a patch in its eye.
  claim if @score.times_spotted != spotted_before {
    any hunter in @hunters {
      hunter.is_under_patch(@view) and is_in_range(hunter.at, @fish.at)
    }
  }

  // The hunters look once at each tick, and the score counts every one that spots the fish.
  claim every k, hunter in @hunters {
    if is_tick {
      has_looked(old @hunters[k], hunter, @view)
    } else {
      hunter.watch == old @hunters[k].watch
    }
  }

  claim @score.times_spotted
    == spotted_before + if is_tick { spotters(old @hunters, @hunters, @view, @fish.at) } else { 0 }

  // The tally counts each tick once, whether or not the fish has just been spotted.
  claim @tally
    == if is_tick { (old @tally).after_tick(is_exposed(@view, @fish.at.x)) } else { old @tally }

  // The clock starts again at a sighting, and at no other time.
  claim @score.unseen == if @score.times_spotted == spotted_before { unseen_before + 1 } else { 0 }
  claim @score.best == max(old @score.best, unseen_before + 1)

  // Instinct never touches a player's lamps, and only takes over by itself after two sightings.
  claim if old @lamps.keeper == :player { @lamps == old @lamps }
  claim if @lamps.keeper != :instinct { @lamps == old @lamps }
  claim if old @lamps.keeper == :nobody {
    @lamps.keeper == if is_tick and @score.times_spotted >= 2 { :instinct } else { :nobody }
  }

  @steps += 1
  @score.step()
  @sky.step(@time(), step_seconds)
  @hand.step(step_seconds, edit @fish, edit @sky, edit @silt)

  // This comes after the hand, so that a cloud that it's holding never sets off.
  @sky.move_sent_clouds(step_seconds)
  @fish.step(step_seconds, is_calmed: @hand.is_calming(@fish, @limits))
  if @hand.grip == :open { @focus_x = mix(@focus_x, @fish.at.x, step_seconds * 3) }
  move_hunters(edit @hunters)
  if @limits.has_silt() { @shed_silt() }
  @silt.step(@time(), step_seconds)
  if timing.is_tick(@steps) {
    @tick_light()
    @let_hunters_look()
    @tally = @tally.after_tick(has_patch_under(@view, @fish.at.x))
    @lamps.follow_instinct(Tuning.to_hide(@fish, @sea), @steps / steps_per_tick)
  }
}

// Now and then a wave lets go of a plume of muddy water, for four seconds.
fn World.shed_silt(edit self) {
  proved require @limits.has_silt()

  period = 55 * steps_per_second
  (plume, step_in_period) = (@steps / period, @steps % period)
  if 30 * steps_per_second <= step_in_period < 34 * steps_per_second {
    x = mix(30, 130, random(plume + 3)) + F32(step_in_period) * step_seconds * 3 - 90
    @silt.pour(vec2(x, 1), vec2(2, 11))
  }
}

fn move_hunters(edit hunters: [Hunter]) {
  claim every k, hunter in hunters {
    hunter.watch == old hunters[k].watch
      and if old hunters[k].act is :patrolling { hunter.act is :patrolling }
  }

  for edit hunter in hunters { hunter.step(step_seconds) }
}

fn World.let_hunters_look(edit self) {
  spec before = old @hunters
  spec score = old @score
  claim @steps == old @steps and @view == old @view and @hunters.size == before.size
  claim every k, hunter in @hunters { has_looked(before[k], hunter, @view) }
  claim @score.times_spotted == score.times_spotted + spotters(before, @hunters, @view, @fish.at)
  claim has_kept_time(score, @score)
  claim if old @lamps.keeper == :nobody and @score.times_spotted >= 2 {
    @lamps.keeper == :instinct
  } else {
    @lamps == old @lamps
  }

  for k, edit hunter in @hunters {
    invariant identical(@fish.at, old @fish.at) and has_kept_time(score, @score)
    invariant every j in 0..k {
      has_looked(before[j], @hunters[j], @view) and identical(@hunters[j].at, before[j].at)
    }

    invariant @score.times_spotted
      == score.times_spotted
        + range_list(0, k).count(j => spots(before[j], before[j], @view, @fish.at))

    if hunter.look(@view, @fish.at) == :spotted {
      @score.record_sighting()
      @fish.flee(hunter.at.x)
    }
  }

  // If the viewer only wants to watch, the fish learns to look after itself.
  if @lamps.keeper == :nobody and @score.times_spotted >= 2 { @lamps.keeper = :instinct }
}

fn World.tick_light(edit self) {
  claim has_ticked(old @sea, @sea)

  time = @time()
  @fish.cover(edit @sea.water)
  @silt.cloud(edit @sea.water)
  @sea.tick()
  @sea.let_in_daylight(@sky, time)
  @lamps.shine(@fish, edit @sea, @sky.sun.lean)
  for jelly in jellies.swarm(time) { jelly.shine(edit @sea) }
  @view = @sea.view()
}

// ## What a tick does to the light, the hunters and the score

// Each color has had one tick, in the water as it is now, and then has only gained new packets.
spec fn has_ticked(before: Sea, after: Sea) -> Bool {
  every k, light in after.lights {
    any ticked: Light {
      ticked.follows(before.lights[k], after.water) and light.adds_to(ticked)
    }
  }
}

// On patrol, its suspicion has risen if it's under a patch, and has faded if it isn't.
spec fn has_looked(before: Hunter, after: Hunter, view: View) -> Bool {
  suspicion = before.watch.suspicion + if after.is_under_patch(view) { 1 } else { -1 }
  if after.act is :patrolling {
    after.watch.suspicion == max(suspicion, 0)
  } else {
    suspicion == 60 or before.act is not :patrolling
  }
}

// It was one look short of being sure, and is now under a patch with the fish in range.
spec fn spots(before: Hunter, after: Hunter, view: View, fish_at: Vec2) -> Bool {
  before.watch.suspicion == 59 and after.is_under_patch(view) and is_in_range(after.at, fish_at)
}

spec fn spotters(before: [Hunter], after: [Hunter], view: View, fish_at: Vec2) -> Int {
  require before.size == after.size

  range_list(0, after.size).count(k => spots(before[k], after[k], view, fish_at))
}

// The clock is as it was, unless a sighting has started it again.
spec fn has_kept_time(before: Score, after: Score) -> Bool {
  after.best == before.best
    and after.unseen == if after.times_spotted == before.times_spotted { before.unseen } else { 0 }
}
