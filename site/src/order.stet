// What the player can ask of a sea, and what each order may do to the lamps.
import shading { Vec2 }
import ./hand { Grip }
import ./lamps { Lamps, Setting, Socket, Tuning, has_placed, has_taken }
import ./limits { Limits }

// Everything that the player can do to a sea.
pub type Order =
  | press(at: Vec2)
  | point(at: Vec2)
  | let_go
  | leave
  | place_lamp(socket: Socket, is_placed: Bool)
  | tune(Tuning)
  | set_lamps(Setting)
  | trust_instinct(Bool)
  | cover_sun

// What a press does depends on where it is, so the hand keeps to the limits by itself.
pub fn is_allowed(order: Order, limits: Limits) -> Bool {
  claim if limits == :free { result and limits.most_lamps == 12 }

  match order {
    :press(_) | :point(_) | :let_go | :leave => true
    :place_lamp(_, _) => limits.may_place
    :tune(_) | :set_lamps(_) => limits.may_tune
    :trust_instinct(_) => limits.has_instinct()
    :cover_sun => limits.may_move_clouds
  }
}

// An order that's allowed changes just the part of the lamps that it names. `grip` is what the hand
// holds afterward.
pub spec fn lamps_have_obeyed(
  order: Order,
  before: Lamps,
  after: Lamps,
  grip: Grip,
  limits: Limits,
) -> Bool {
  match order {
    :place_lamp(socket, is_placed) => has_placed(socket, is_placed, before, after, limits)
    :tune(tuning) => after == Lamps { ..before, tuning, keeper: :player }
    :set_lamps(setting) => has_taken(setting, before, after, limits)
    :trust_instinct(true) => after == Lamps { ..before, keeper: :instinct }
    :trust_instinct(false) => after == Lamps { ..before, keeper: :player }
    :press(_) | :point(_) if grip is :lamps(_) => after.tuning == before.tuning
    else => after == before
  }
}
