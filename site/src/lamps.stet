// The lamps along the fish's belly, and how they're tuned.
import shading { Rgb, Vec2, rgb, sqrt, vec2 }
import ./body
import ./fish { Fish, overlap }
import ./lattice
import ./limits { Limits }
import ./sea { Sea, dimming }

// The belly has a row of sockets, from the tail to the chin. Each lights its own length of it.
pub const socket_count = 12
pub const socket_width: F32 = 2 * body.half_length / F32(socket_count)
pub type Socket = Int where 0 <= it < socket_count

fn socket_x(socket: Int) -> F32 { (F32(socket) + 0.5) * socket_width - body.half_length }

// A socket lies just inside the outline.
pub fn socket_place(socket: Int) -> Vec2 {
  vec2(socket_x(socket), body.belly_at(socket_x(socket)) * 0.92 - 0.4)
}

pub fn socket_nearest(x: F32) -> Socket {
  ((x + body.half_length) / socket_width).to_int_clamped(0, socket_count - 1)
}

// Whether a move along the body, in either direction, crosses the socket's middle or one of its
// ends. So a finger that only trembles seldom passes any.
pub fn passes_socket(from: F32, to: F32, socket: Socket) -> Bool {
  [-socket_width / 2, 0, socket_width / 2].any(
    offset => min(from, to) < socket_x(socket) + offset <= max(from, to)
  )
}

pub type Percent = Int where 0 <= it <= 100

// `green` and `red` are percentages of the blue.
pub data Tuning { brightness: Percent, green: Percent, red: Percent }

// The blue light of a lamp at full brightness. That's a little more than the surface gets at noon.
const brightest: F32 = 1.2

// The brightness is squared, so that it has fine enough steps for moonlight.
pub fn Tuning.light(self) -> Rgb {
  rgb(F32(@red), F32(@green), 100) * (brightest * (F32(@brightness) / 100).powi(2) / 100)
}

fn percent(fraction: F32) -> Percent { (fraction * 100).round().to_int_clamped(0, 100) }

pub fn Tuning.nearest_to(light: Rgb) -> Tuning {
  blue = max(light.b, 0.0001)
  Tuning {
    brightness: percent(sqrt(blue / brightest)),
    green: percent(light.g / blue),
    red: percent(light.r / blue),
  }
}

// The tuning that would replace the light that the fish blocks, going by what falls on its back.
pub fn Tuning.to_hide(fish: Fish, sea: Sea) -> Tuning {
  above: F32 = 8
  var sum = shading.black
  for offset in -12..12 {
    sum += sea.shining_down_on(
      lattice.column_at(fish.at.x + F32(offset)),
      lattice.row_at(fish.at.y - above),
    )
  }

  Tuning.nearest_to(sum / 24 * dimming(above))
}

// The fish starts out with a few lamps under its chest, and they're too dim.
pub data Lamps {
  is_placed: [Bool; 12] = [
    false, false, false, false, false, false, true, true, false, true, false, false,
  ],
  tuning: Tuning = Tuning { brightness: 58, green: 72, red: 22 },
  keeper: Keeper = :nobody,
}

// Who looks after the lamps. It's the player from the moment that they change one.
pub type Keeper = nobody | player | instinct

// What the player can have remembered. It leaves out who was looking after the lamps.
pub data Setting { is_placed: [Bool; 12], tuning: Tuning }

pub fn Lamps.setting(self) -> Setting { Setting { is_placed: @is_placed, tuning: @tuning } }

pub fn Lamps.count(self) -> Int { @is_placed.count(is_placed => is_placed) }

// A lamp that would make more than `most` is refused.
pub fn Lamps.place(edit self, socket: Socket, is_placed: Bool, most: Int) {
  if is_placed and not @is_placed[socket] and @count() >= most { return }
  (@is_placed[socket], @keeper) = (is_placed, :player)
}

// The old lamps go first, to make room. If there's still too little, those nearest the tail get it.
pub fn Lamps.place_only(edit self, wanted: [Bool; 12], most: Size) {
  claim @count() <= most
  claim every k, has_lamp in @is_placed {
    has_lamp == (wanted[k] and wanted[..k].count(is_placed => is_placed) < most)
  }

  // If there's room for them all, none is lost.
  claim if wanted.count(is_placed => is_placed) <= most { @is_placed == wanted }

  @is_placed = [false; 12]
  for socket, is_placed in wanted {
    invariant @count() == min(wanted[..socket].count(is_wanted => is_wanted), most)

    @place(socket, is_placed, most)
  }
}

pub fn Lamps.tune(edit self, tuning: Tuning) { (@tuning, @keeper) = (tuning, :player) }

// By instinct, the fish grows any lamps that it lacks, and edges toward the tuning that it wants.
// That takes a moment, so a sudden change in the light can still catch it out.
pub fn Lamps.follow_instinct(edit self, wanted: Tuning, tick: Int) {
  if @keeper != :instinct or tick % 2 != 0 { return }
  @tuning = Tuning {
    brightness: nudge(@tuning.brightness, wanted.brightness),
    green: nudge(@tuning.green, wanted.green),
    red: nudge(@tuning.red, wanted.red),
  }

  if tick % 12 == 0 and @is_placed.find(false) is some(socket) { @is_placed[socket] = true }
}

fn nudge(from: Percent, toward: Percent) -> Percent { from + (toward - from).clamp(-1, 1) }

pub fn Lamps.shine(self, fish: Fish, edit sea: Sea, lean: F32) {
  claim sea.adds_to(old sea)

  for socket, is_placed in @is_placed {
    if is_placed { shine_from(socket, @tuning.light(), fish, edit sea, lean) }
  }
}

// A lamp shines in the same fan as the daylight. One that's lower on the body is dimmer, just as
// the water beside it is.
fn shine_from(socket: Int, light: Rgb, fish: Fish, edit sea: Sea, lean: F32) {
  claim sea.adds_to(old sea)

  from = fish.from_body(vec2(socket_x(socket) - socket_width / 2, 0)).x
  to = fish.from_body(vec2(socket_x(socket) + socket_width / 2, 0)).x
  for x in lattice.column_at(min(from, to))..=lattice.column_at(max(from, to)) {
    y = lattice.row_at(fish.at.y + body.belly_at(fish.to_body(vec2(F32(x) + 0.5, 0)).x) + 1)
    sea.shine_down(x, y, light * dimming(F32(y) - fish.at.y) * overlap(x, from, to), lean)
  }
}

// ## What an order does to them

// Only this socket has changed, and not even that if there was no room for its lamp.
pub spec fn has_placed(
  socket: Socket,
  is_placed: Bool,
  before: Lamps,
  after: Lamps,
  limits: Limits,
) -> Bool {
  has_room = limits.most_lamps == 12 or before.count() < limits.most_lamps
  after.tuning == before.tuning and every k, has_lamp in after.is_placed {
    has_lamp
      == if k == socket and (has_room or not is_placed) { is_placed } else { before.is_placed[k] }
  }
}

// The lamps are the player's, and have the setting's tuning. Where lamps may be placed, they're
// just those of the setting, or as many as are allowed, counting from the tail.
pub spec fn has_taken(setting: Setting, before: Lamps, after: Lamps, limits: Limits) -> Bool {
  after.keeper == :player
    and after.tuning == setting.tuning
    and if limits.may_place {
      every k, has_lamp in after.is_placed {
        has_lamp
          == (setting.is_placed[k]
            and setting.is_placed[..k].count(is_placed => is_placed) < limits.most_lamps)
      }
    } else {
      after.is_placed == before.is_placed
    }
}
