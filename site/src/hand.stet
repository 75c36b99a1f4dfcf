// The player's pointer. What a press does depends on what's under it.
import shading { Vec2 }
import ./body
import ./fish { Fish }
import ./lamps { Lamps, Socket }
import ./lattice
import ./limits { Limits }
import ./silt { Silt }
import ./sky { Sky }

pub type Target = sky | socket(Socket) | fish | water | strip

pub fn target_at(at: Vec2, fish: Fish) -> Target {
  if at.y < 0 { return :sky }
  if at.y >= F32(lattice.rows) { return :strip }

  on_body = fish.to_body(at)
  socket = lamps.socket_nearest(on_body.x)
  if (on_body - lamps.socket_place(socket)).length() < 2.6 { return :socket(socket) }
  if body.thickness_at(on_body) > -0.3 { :fish } else { :water }
}

// What a press here would act on, or none if the limits rule that out. Where lamps can't be placed,
// the belly is just a part of the fish.
fn allowed_target(at: Vec2, fish: Fish, limits: Limits) -> Target? {
  match target_at(at, fish) {
    :sky if limits.may_move_clouds => :sky
    :socket(socket) if limits.may_place => :socket(socket)
    :socket(_) | :fish if limits.may_drag_fish => :fish
    :water if limits.has_silt() => :water
    :strip => :strip
    else => none
  }
}

// An offset is from the hand to the thing that it holds. A stroke along the belly either places
// lamps all the way or removes them all the way.
pub type Grip =
  | open
  | cloud(index: Int, offset: Vec2)
  | lamps(is_placing: Bool)
  | fish(offset: Vec2)
  | pouring(from: Vec2)

pub spec fn Grip.is_within(self, limits: Limits) -> Bool {
  match self {
    :open => true
    :cloud(_, _) => limits.may_move_clouds
    :lamps(_) => limits.may_place
    :fish(_) => limits.may_drag_fish
    :pouring(_) => limits.has_silt()
  }
}

// `at` is none while the pointer is away from the picture.
pub data Hand { at: Vec2? = none, grip: Grip = :open }

pub fn Hand.target(self, fish: Fish, limits: Limits) -> Target? {
  allowed_target(try @at, fish, limits)
}

pub fn Hand.press(edit self, at: Vec2, fish: Fish, sky: Sky, edit lamps: Lamps, limits: Limits) {
  @at = at
  @grip = match @target(fish, limits) {
    some(:sky) => grip_cloud(at, sky)
    some(:socket(socket)) => {
      // A stroke that begins on an empty socket removes nothing, even if that lamp is refused.
      is_placing = not lamps.is_placed[socket]
      lamps.place(socket, is_placing, limits.most_lamps)
      :lamps(is_placing)
    }
    some(:fish) => :fish(fish.at - at)
    some(:water) => :pouring(at)
    some(:strip) | none => :open
  }
}

// Later clouds are drawn in front. A press on empty sky calls the nearest one over.
fn grip_cloud(at: Vec2, sky: Sky) -> Grip {
  if sky.clouds.find_last_where(cloud => cloud.cover(at) > 0.3) is some(index) {
    return :cloud(index, sky.clouds[index].at - at)
  }

  :cloud(sky.cloud_nearest(at), Vec2.zero())
}

pub fn Hand.move(edit self, at: Vec2, fish: Fish, edit belly: Lamps, limits: Limits) {
  // A quick stroke passes several sockets between one event and the next. Both ends are measured on
  // the fish as it is now, so that its own movement is never taken for a stroke.
  if @grip is :lamps(is_placing) and @at is some(from) {
    (start, end) = (fish.to_body(from).x, fish.to_body(at).x)
    for k in 0..lamps.socket_count {
      // The lamps may run out, so the sockets come in the order that the stroke passes them.
      socket = if start <= end { k } else { lamps.socket_count - 1 - k }
      if lamps.passes_socket(start, end, socket) {
        belly.place(socket, is_placing, limits.most_lamps)
      }
    }
  }

  @at = at
}

// The fish waits while the hand is on it, so that its sockets are easy to hit. A hand that may
// do nothing to it can't stop it either.
pub fn Hand.is_calming(self, fish: Fish, limits: Limits) -> Bool {
  claim if result { limits is not :tuning | :clouds }

  if not (limits.may_place or limits.may_drag_fish) { return false }
  @grip is :lamps(_)
    or (@grip == :open and @at is some(at) and target_at(at, fish) is :socket(_) | :fish)
}

// Does one step's worth of dragging or pouring.
pub fn Hand.step(edit self, seconds: F32, edit fish: Fish, edit sky: Sky, edit silt: Silt) {
  // It only acts on what it's holding.
  claim old @grip is :fish(_) or identical(fish, old fish)
  claim old @grip is :cloud(_, _) or identical(sky, old sky)
  claim old @grip is :pouring(_) or (identical(silt, old silt) and identical(self, old self))

  at = @at else return
  match @grip {
    :cloud(index, offset) => sky.pull_cloud(index, at + offset, seconds)
    :fish(offset) => fish.dart_to(at + offset)
    :pouring(from) => {
      // The spout trails the hand a little, so that a quick stroke leaves an unbroken line.
      to = from.mix(at, 0.3)
      for k in 0..3 {
        silt.pour(from.mix(to, F32(k) / 3), (to - from) * 8 + shading.vec2(0, 5))
      }

      @grip = :pouring(to)
    }
    :lamps(_) | :open => {}
  }
}
