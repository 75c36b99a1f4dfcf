// What one cell of water does to the light that crosses it. It's all in whole numbers.

// A Share is a fraction, in which `whole` stands for all of the packets.
pub const whole = 4096
pub type Share = Int where 0 <= it <= whole

// The shares that a cell absorbs, when it's clear and on top of that when it's thick with silt.
pub table Color | label: Str | lost_in_water: Share | lost_in_silt: Share {
  red           | "Red"      | 290                  | 190
  green         | "Green"    | 105                  | 170
  blue          | "Blue"     | 55                   | 160
}

const scattered_by_water = 22
const scattered_by_silt = 1500

// `cover` is how much of the cell a body fills. Both run from 0 for none to 255 for full.
pub data Cell { silt: u8 = 0, cover: u8 = 0 }

// The shares of the packets that carry straight on, and that are scattered. The rest are absorbed,
// and every cell absorbs something.
pub data Passage { straight: Share, scattered: Share } where straight + scattered < whole

pub inline fn passage(cell: Cell, color: Color) -> Passage {
  // No light gets through a body.
  claim if cell.cover == 255 { result.straight == 0 and result.scattered == 0 }

  through_water = whole - color.lost_in_water - color.lost_in_silt * cell.silt / 255
  surviving = through_water * (255 - cell.cover) / 255
  scattering = scattered_by_water + scattered_by_silt * Int(cell.silt) / 255
  Passage {
    straight: part_of(surviving, whole - scattering),
    scattered: part_of(surviving, scattering),
  }
}

// Packets can't be split, so this rounds down.
pub inline fn part_of(packets: Int, share: Share) -> Int { packets * share / whole }

// However much silt a cell holds, it passes no more red than green, and no more green than blue.
pub proof fn red_is_lost_before_blue(cell: Cell) {
  spec (red, green, blue) = (passage(cell, :red), passage(cell, :green), passage(cell, :blue))
  claim red.straight <= green.straight <= blue.straight
  claim red.scattered <= green.scattered <= blue.scattered
  claim if cell.cover == 0 { red.straight < green.straight < blue.straight }
}

// A number of packets of each color.
pub data Spectrum { red: u32 = 0, green: u32 = 0, blue: u32 = 0 }

pub fn Spectrum.by(count: fn(Color) -> u32) -> Spectrum {
  Spectrum { red: count(:red), green: count(:green), blue: count(:blue) }
}

pub fn Spectrum.of(self, color: Color) -> u32 {
  claim result == [@red, @green, @blue][Int(color)]

  match color {
    :red => @red
    :green => @green
    :blue => @blue
  }
}
