// What the tests of several of the sea's modules share. Lamps are numbered from the tail, from 1.
import ./lamps { Lamps, Percent, Tuning }
import ./lattice
import ./optics { Spectrum }
import ./sight { View }

pub const all_twelve = [1, 2, 3, 4, 5, 6, 7, 8, 9, 10, 11, 12]

// These eight can win Eight lamps.
pub const spread_out = [1, 3, 4, 6, 7, 9, 10, 12]

pub fn players_lamps(numbers: [Int], brightness: Percent, green: Percent, red: Percent) -> Lamps {
  var is_placed = [false; 12]
  for lamp in numbers { is_placed[lamp - 1] = true }
  Lamps { is_placed, tuning: Tuning { brightness, green, red }, keeper: :player }
}

// Only blue light, with so many packets in each column.
pub fn blue_view(packets_at: fn(Int) -> u32) -> View {
  View { light: List.filled_by(lattice.columns, x => Spectrum { blue: packets_at(x) }) }
}

// Even light, with one shadow that begins at column `from`.
pub fn shadow_at(from: Int, width: Int) -> View {
  blue_view(x => if from <= x < from + width { 0 } else { 50_000 })
}
