// The five challenges: how each sea opens, and what the player is told about it.
import ./lamps { Lamps, Percent, Tuning }
import ./limits { Limits }

// `opens_at` is in seconds after dawn. The sockets start out all full or all empty.
pub table Challenge | title: Str | opens_at: F32 | has_lamps: Bool | brightness: Percent
    | green: Percent | red: Percent | limits: Limits {
  first_light | "First light" | 62  | false | 50 | 50 | 50 | :lamps
  moonlight   | "Moonlight"   | 185 | true  | 73 | 74 | 24 | :tuning
  eight_lamps | "Eight lamps" | 62  | false | 73 | 74 | 24 | :eight_lamps
  too_dim     | "Too dim"     | 62  | true  | 48 | 74 | 24 | :clouds
  deep_blue   | "Deep blue"   | 62  | true  | 65 | 62 | 12 | :fish
}

// They're the player's from the start, so instinct never takes them over.
pub fn Challenge.first_lamps(self) -> Lamps {
  Lamps {
    is_placed: [@has_lamps; 12],
    tuning: Tuning { brightness: @brightness, green: @green, red: @red },
    keeper: :player,
  }
}

pub table aim(challenge: Challenge) -> Str {
  :first_light => "Place lamps on a bare belly, and tune them to hide the fish."
  :moonlight   => "Tune the lamps to hide the fish under the moon. Dawn comes with 0:35 left."
  :eight_lamps => "Hide the fish with only eight lamps for its twelve sockets."
  :too_dim     => "The lamps are stuck, and too dim. Hide the fish by moving clouds."
  :deep_blue   => "The lamps are stuck on blue. Drag the fish to where they hide it."
}

pub table hint(challenge: Challenge) -> Str {
  :first_light => "Fill every socket, and bring each slider to its mark."
  :moonlight   => "Moonlight is far dimmer and bluer than daylight. Follow the marks."
  :eight_lamps => "Spread the lamps from tail to chin, and set them brighter than the mark."
  :too_dim     => "Dim the water to match. Put a cloud over the sun, and let it drift along."
  :deep_blue   => "Water loses red before blue. Take the fish as deep as it will go, and hold it there."
}
