// The whole world, and the order in which things happen in it. Nothing here needs a GPU.
import shading { mix, random, vec2 }
import ./fish { Fish }
import ./hand { Hand, Target }
import ./hunter { Hunter, has_looked, is_in_range, spots, spotters }
import ./jellies
import ./lamps { Lamps, Tuning }
import ./lattice
import ./limits { Limits }
import ./order { Order, is_allowed, lamps_have_obeyed }
import ./score { Score, has_kept_time }
import ./sea { Sea, has_ticked }
import ./sight { View }
import ./silt { Silt }
import ./sky { Sky, has_sent_nearest }
import ./tally { Tally, has_patch_under, is_exposed }
import ./timing { step_seconds, steps_per_second, steps_per_tick }

// Free play opens in the middle of the morning.
const opening_time: F32 = 62

// `view` is what the eyes in the deep received at the latest tick. A narrow window is centered on
// `focus_x`, which follows the fish, but keeps still while anything is being dragged.
pub type World {
  pub readonly sky: Sky,
  pub readonly sea: Sea,
  pub readonly view: View,
  pub readonly fish: Fish = Fish {},
  pub readonly lamps: Lamps = Lamps {},
  pub readonly hunters: List<Hunter> = [Hunter.new(30, 3.4), Hunter.new(140, 2.6)],
  pub readonly score: Score = Score.new(),
  pub readonly tally: Tally = Tally.new(),
  pub readonly silt: Silt = Silt.new(),
  pub readonly hand: Hand = Hand {},
  pub readonly focus_x: F32 = 88,
  pub readonly limits: Limits,
  opened_at: F32,
  pub readonly steps: Int = 0,
}
  // The view is never out of date, so the hunters and the strip go by the packets in the sea.
  claim @sea.is_seen_as(@view)
  // Whatever orders it has been given, it's within its limits.
  claim @hand.grip.is_within(@limits) and @lamps.count() <= @limits.most_lamps
  claim @limits.may_move_clouds or every cloud in @sky.clouds { not cloud.is_sent }
  claim @limits.has_instinct() or @lamps.keeper == :player
  claim @limits.has_silt() or @silt.puffs.is_empty()

pub fn World.new(
  time: F32 = opening_time,
  lamps: Lamps = Lamps {},
  limits: Limits = :free,
) -> World {
  require lamps.count() <= limits.most_lamps and (limits.has_instinct() or lamps.keeper == :player)
  claim result.limits == limits and result.lamps == lamps and result.steps == 0
  claim result.hand.grip == :open
  claim result.score.times_spotted == 0 and result.score.best == 0
  claim every hunter in result.hunters { hunter.watch.suspicion == 0 }
  claim result.tally.count == 30 and result.tally.is_showing

  sea = Sea.new()
  var world = World { sky: Sky.new(time), view: sea.view(), sea, lamps, limits, opened_at: time }

  // Fill the sea with light, so that the first picture isn't a dark one.
  for _ in 0..lattice.rows + 8 { world.tick_light() }

  world
}

// The seconds since the first dawn.
pub fn World.time(self) -> F32 { @opened_at + F32(@steps) * step_seconds }

// What a press would act on, where the hand is now.
pub fn World.pointed_at(self) -> Target? { @hand.target(@fish, @limits) }

// ## Orders

pub fn World.obey(edit self, order: Order) {
  // A forbidden order changes nothing, and any other changes just what it names.
  spec may_obey = is_allowed(order, old @limits)
  claim if may_obey { @is_same_but_for(order, old self) } else { identical(self, old self) }
  claim if may_obey {
    lamps_have_obeyed(order, old @lamps, @lamps, @hand.grip, @limits)
  }

  // No order gets round the limits, whether it comes from a control or the hand.
  claim @limits.may_place or @lamps.is_placed == old @lamps.is_placed
  claim @limits.may_tune or @lamps.tuning == old @lamps.tuning

  // Once an order has changed a lamp, they're the player's, until the switch hands them over.
  claim order is :trust_instinct(_) or @lamps.keeper == :player or @lamps == old @lamps

  if not is_allowed(order, @limits) { return }
  match order {
    :press(at) => @hand.press(at, @fish, @sky, edit @lamps, @limits)
    :point(at) => @hand.move(at, @fish, edit @lamps, @limits)
    :let_go => @hand.grip = :open
    :leave => @hand = Hand {}
    :place_lamp(socket, is_placed) => @lamps.place(socket, is_placed, @limits.most_lamps)
    :tune(tuning) => @lamps.tune(tuning)
    :set_lamps(setting) => {
      if @limits.may_place { @lamps.place_only(setting.is_placed, @limits.most_lamps) }
      @lamps.tune(setting.tuning)
    }
    :trust_instinct(is_trusted) => @lamps.keeper = if is_trusted { :instinct } else { :player }
    :cover_sun => @sky.send_cloud()
  }
}

// ## A step

// Things move at every step, and the light ticks at every other one.
pub fn World.step(edit self) {
  spec spotted_before = old @score.times_spotted
  spec unseen_before = old @score.unseen
  spec is_tick = (old @steps + 1) % 2 == 0
  claim @steps == old @steps + 1 and @hunters.size == old @hunters.size and @limits == old @limits

  // The light ticks once in every two steps, and nothing else moves a packet or takes one away.
  claim if is_tick { has_ticked(old @sea, @sea) } else { identical(@sea, old @sea) }

  // The fish is never spotted unless a hunter near it has a patch in its eye.
  claim if @score.times_spotted != spotted_before {
    any hunter in @hunters {
      hunter.is_under_patch(@view) and is_in_range(hunter.at, @fish.at)
    }
  }

  // The hunters look once at each tick, and the score counts every one that spots the fish.
  claim every k, hunter in @hunters {
    if is_tick {
      has_looked(old @hunters[k], hunter, @view)
    } else {
      hunter.watch == old @hunters[k].watch
    }
  }

  claim @score.times_spotted
    == spotted_before + if is_tick { spotters(old @hunters, @hunters, @view, @fish.at) } else { 0 }

  // The tally counts each tick once, whether or not the fish has just been spotted.
  claim @tally
    == if is_tick { (old @tally).after_tick(is_exposed(@view, @fish.at.x)) } else { old @tally }

  // The clock starts again at a sighting, and at no other time.
  claim @score.unseen == if @score.times_spotted == spotted_before { unseen_before + 1 } else { 0 }
  claim @score.best == max(old @score.best, unseen_before + 1)

  // Instinct never touches a player's lamps, and only takes over by itself after two sightings.
  claim if old @lamps.keeper == :player { @lamps == old @lamps }
  claim if @lamps.keeper != :instinct { @lamps == old @lamps }
  claim if old @lamps.keeper == :nobody {
    @lamps.keeper == if is_tick and @score.times_spotted >= 2 { :instinct } else { :nobody }
  }

  @steps += 1
  @score.step()
  @sky.step(@time(), step_seconds)
  @hand.step(step_seconds, edit @fish, edit @sky, edit @silt)

  // This comes after the hand, so that a cloud that it's holding never sets off.
  @sky.move_sent_clouds(step_seconds)
  @fish.step(step_seconds, is_calmed: @hand.is_calming(@fish, @limits))
  if @hand.grip == :open { @focus_x = mix(@focus_x, @fish.at.x, step_seconds * 3) }
  move_hunters(edit @hunters)
  if @limits.has_silt() { @shed_silt() }
  @silt.step(@time(), step_seconds)
  if timing.is_tick(@steps) {
    @tick_light()
    @let_hunters_look()
    @tally = @tally.after_tick(has_patch_under(@view, @fish.at.x))
    @lamps.follow_instinct(Tuning.to_hide(@fish, @sea), @steps / steps_per_tick)
  }
}

// Now and then a wave lets go of a plume of muddy water, for four seconds.
fn World.shed_silt(edit self) {
  proved require @limits.has_silt()

  period = 55 * steps_per_second
  (plume, step_in_period) = (@steps / period, @steps % period)
  if 30 * steps_per_second <= step_in_period < 34 * steps_per_second {
    x = mix(30, 130, random(plume + 3)) + F32(step_in_period) * step_seconds * 3 - 90
    @silt.pour(vec2(x, 1), vec2(2, 11))
  }
}

fn move_hunters(edit hunters: [Hunter]) {
  claim every k, hunter in hunters {
    hunter.watch == old hunters[k].watch
      and if old hunters[k].act is :patrolling { hunter.act is :patrolling }
  }

  for edit hunter in hunters { hunter.step(step_seconds) }
}

fn World.let_hunters_look(edit self) {
  spec before = old @hunters
  spec score = old @score
  claim @steps == old @steps and @view == old @view and @hunters.size == before.size
  claim every k, hunter in @hunters { has_looked(before[k], hunter, @view) }
  claim @score.times_spotted == score.times_spotted + spotters(before, @hunters, @view, @fish.at)
  claim has_kept_time(score, @score)
  claim if old @lamps.keeper == :nobody and @score.times_spotted >= 2 {
    @lamps.keeper == :instinct
  } else {
    @lamps == old @lamps
  }

  for k, edit hunter in @hunters {
    invariant identical(@fish.at, old @fish.at) and has_kept_time(score, @score)
    invariant every j in 0..k {
      has_looked(before[j], @hunters[j], @view) and identical(@hunters[j].at, before[j].at)
    }

    invariant @score.times_spotted
      == score.times_spotted
        + range_list(0, k).count(j => spots(before[j], before[j], @view, @fish.at))

    if hunter.look(@view, @fish.at) == :spotted {
      @score.record_sighting()
      @fish.flee(hunter.at.x)
    }
  }

  // If the viewer only wants to watch, the fish learns to look after itself.
  if @lamps.keeper == :nobody and @score.times_spotted >= 2 { @lamps.keeper = :instinct }
}

fn World.tick_light(edit self) {
  claim has_ticked(old @sea, @sea)

  time = @time()
  @fish.cover(edit @sea.water)
  @silt.cloud(edit @sea.water)
  @sea.tick()
  @sea.let_in_daylight(@sky, time)
  @lamps.shine(@fish, edit @sea, @sky.sun.lean)
  for jelly in jellies.swarm(time) { jelly.shine(edit @sea) }
  @view = @sea.view()
}

// ## What stays the same

// An order only moves the hand, changes the lamps or sends a cloud. So none counts a sighting, or
// undoes one.
spec fn World.is_same_but_for(self, order: Order, before: World) -> Bool {
  match order {
    :cover_sun =>
      identical(self, World { ..before, sky: @sky }) and has_sent_nearest(before.sky, @sky)
    :set_lamps(_) => @is_same_but_for_lamps(before)
    else => identical(self, World { ..before, hand: @hand, lamps: @lamps })
  }
}

pub spec fn World.is_same_but_for_hand(self, before: World) -> Bool {
  identical(self, World { ..before, hand: @hand })
}

pub spec fn World.is_same_but_for_lamps(self, before: World) -> Bool {
  identical(self, World { ..before, lamps: @lamps })
}
