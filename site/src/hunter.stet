// The hunters, which patrol the deep with their eyes turned up. They swim just in front of the
// cutaway, so they cast no shadows in it.
import math { tau }
import shading { Vec2, clamp, mix, modulo, vec2 }
import ./lattice
import ./sea
import ./sight { Finding, View, Watch }

const patrol_depth: F32 = F32(sea.eye_row)

pub type Act = patrolling | lunging(target: Vec2) | sinking

// `at` is the place of its eye. `heading` is 1 for right or -1 for left, and `facing` follows it
// through a turn. `pitch` is the angle by which its nose is raised, and `gape` runs from 0 to 1.
pub type Hunter {
  pub readonly at: Vec2,
  pub readonly facing: F32,
  pub readonly pitch: F32 = 0,
  pub readonly gape: F32 = 0,
  pub readonly stroke: F32 = 0,
  pub readonly act: Act = :patrolling,
  pub readonly watch: Watch = Watch.new(),
  heading: F32,
  speed: F32,
}
  // It only keeps watch on patrol, when its eye is in the row whose light a View holds.
  claim if @act is :patrolling { @at.y == 56 } else { @watch.suspicion == 0 }

// A negative speed sets it off to the left.
pub fn Hunter.new(x: F32, speed: F32) -> Hunter {
  claim result.watch.suspicion == 0

  heading = shading.sign(speed)
  Hunter { at: vec2(x, patrol_depth), facing: heading, heading, speed: speed.abs() }
}

// This runs from 0 when it has seen nothing to 1 when it strikes.
pub fn Hunter.alertness(self) -> F32 {
  if @act is :lunging(_) { 1 } else { F32(@watch.suspicion) / F32(sight.patience) }
}

// There's a patch in its own column.
pub spec fn Hunter.is_under_patch(self, view: View) -> Bool {
  view.patch_at(lattice.column_at(@at.x)) is not none
}

// The fish is within 20 columns of an eye at this place.
pub spec fn is_in_range(eye_at: Vec2, fish_at: Vec2) -> Bool {
  (lattice.column_at(eye_at.x) - lattice.column_at(fish_at.x)).abs() <= 20
}

// It lunges at any patch that it's sure of, whether or not the fish is there.
pub fn Hunter.look(edit self, view: View, fish_at: Vec2) -> Finding {
  spec sees_patch = old @act is :patrolling and (old self).is_under_patch(view)
  spec before = old @watch.suspicion
  spec is_sure = sees_patch and before == 59

  // Whatever else a hunter is doing, it only spots the fish by a patch in its own column.
  claim if result == :spotted { view.patch_at(lattice.column_at((old @at).x)) is not none }

  // Going by where they're drawn, that patch is at its eye, and the fish is at most 21 cells aside.
  spec eye_x = F64((old @at).x)
  spec fish_x = F64(fish_at.x)
  claim if result == :spotted and 0.0 <= eye_x < 176.0 and 0.0 <= fish_x < 176.0 {
    (eye_x - fish_x).abs() <= 21.0 and any x: lattice.Column {
      F64(x) <= eye_x < F64(x + 1) and view.patch_at(x) is not none
    }
  }

  // Once it's sure of a patch, it spots the fish if that's in range, and is fooled if not.
  claim (result == :spotted) == (is_sure and is_in_range(old @at, fish_at))
  claim (result == :nothing) == not is_sure
  claim @watch.suspicion
    == if is_sure { 0 } else if sees_patch { before + 1 } else { max(before - 1, 0) }

  // It lunges just when it's sure, and looking doesn't move it.
  claim if is_sure { @act is :lunging(_) } else { identical(@act, old @act) }
  claim identical(@at, old @at)

  if @act != :patrolling { return :nothing }
  finding = @watch.look(view, lattice.column_at(@at.x), lattice.column_at(fish_at.x))
  if finding == :spotted { @act = :lunging(fish_at + vec2(0, 3)) }
  if finding == :fooled { @act = :lunging(@at + vec2(@heading * 9, -22)) }
  finding
}

pub fn Hunter.step(edit self, seconds: F32) {
  // Only a look can change its suspicion, or end its patrol.
  claim @watch == old @watch
  claim if old @act is :patrolling { @act is :patrolling }

  match @act {
    :patrolling => @patrol(seconds)
    :lunging(target) => @lunge(target, seconds)
    :sinking => @sink(seconds)
  }

  is_lunging = @act is :lunging(_)
  @facing = clamp(@facing + @heading * seconds * (if is_lunging { 9 } else { 2.5 }), -1, 1)
  @gape = mix(@gape, if is_lunging { 1 } else { @alertness() * 0.3 }, seconds * 14)
  @stroke = modulo(@stroke + seconds * (if is_lunging { 20 } else { 3.2 }), tau)
}

fn Hunter.turn_back_near_sides(edit self) {
  if @at.x < 24 { @heading = 1 }
  if @at.x > 152 { @heading = -1 }
}

// It slows down to stare at anything suspicious.
fn Hunter.patrol(edit self, seconds: F32) {
  @turn_back_near_sides()
  @at.x += @facing * mix(@speed, 1.5, @alertness()) * seconds
  @pitch = mix(@pitch, @alertness() * 0.12, seconds * 3)
}

fn Hunter.lunge(edit self, target: Vec2, seconds: F32) {
  proved require @act is :lunging(_)

  to_target = target - @at
  if to_target.x.abs() > 1 { @heading = shading.sign(to_target.x) }
  @pitch = mix(@pitch, (-to_target.y).atan2(to_target.x.abs()), seconds * 9)
  @at += to_target.normalize_or_zero() * (min(8 + to_target.length() * 3, 42) * seconds)
  if to_target.length() < 1 { @act = :sinking }
}

fn Hunter.sink(edit self, seconds: F32) {
  proved require @act is :sinking

  @turn_back_near_sides()
  height = patrol_depth - @at.y
  @pitch = mix(@pitch, -min(height * 0.06, 0.7), seconds * 2)
  @at += vec2(@facing * 5, clamp(0.3 - @pitch * 14, 0, 9)) * seconds
  if @at.y >= patrol_depth { (@at.y, @act) = (patrol_depth, :patrolling) }
}

// ## What a tick does to the hunters

// On patrol, its suspicion has risen if it's under a patch, and has faded if it isn't.
pub spec fn has_looked(before: Hunter, after: Hunter, view: View) -> Bool {
  suspicion = before.watch.suspicion + if after.is_under_patch(view) { 1 } else { -1 }
  if after.act is :patrolling {
    after.watch.suspicion == max(suspicion, 0)
  } else {
    suspicion == 60 or before.act is not :patrolling
  }
}

// It was one look short of being sure, and is now under a patch with the fish in range.
pub spec fn spots(before: Hunter, after: Hunter, view: View, fish_at: Vec2) -> Bool {
  before.watch.suspicion == 59 and after.is_under_patch(view) and is_in_range(after.at, fish_at)
}

pub spec fn spotters(before: [Hunter], after: [Hunter], view: View, fish_at: Vec2) -> Int {
  require before.size == after.size

  range_list(0, after.size).count(k => spots(before[k], after[k], view, fish_at))
}
