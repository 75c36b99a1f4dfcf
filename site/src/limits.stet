// What the player may do in a sea. Free play allows everything, and each challenge only a little.

pub table Limits | may_place: Bool | most_lamps: Int | may_tune: Bool | may_move_clouds: Bool
    | may_drag_fish: Bool {
  free        | true  | 12 | true  | true  | true
  lamps       | true  | 12 | true  | false | false
  eight_lamps | true  | 8  | true  | false | false
  tuning      | false | 12 | true  | false | false
  clouds      | false | 12 | false | true  | false
  fish        | false | 12 | false | false | true
}

pub fn Limits.has_silt(self) -> Bool { self == :free }

pub fn Limits.has_instinct(self) -> Bool { self == :free }
