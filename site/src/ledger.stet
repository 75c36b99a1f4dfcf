// The count of the packets, as the page shows it.
import fields
import ./light { Light }
import ./optics { Color }
import ./sea { Sea }

pub data Line { fate: Text, red: Int, green: Int, blue: Int }
pub Line is fields.Fields

fn line(fate: Str, sea: Sea, count: fn(Light) -> Int) -> Line {
  Line {
    fate,
    red: count(sea.light(:red)),
    green: count(sea.light(:green)),
    blue: count(sea.light(:blue)),
  }
}

pub fn lines(sea: Sea) -> List<Line> {
  // In each color, the first three lines add up to the fourth.
  claim result.size == 4
  claim result[0].red + result[1].red + result[2].red == result[3].red
  claim result[0].green + result[1].green + result[2].green == result[3].green
  claim result[0].blue + result[1].blue + result[2].blue == result[3].blue

  // Each figure is on the line of its own fate, and in the column of its own color.
  claim result.map(each => each.fate) == ["Traveling", "Absorbed", "Gone", "Emitted"]
  claim every light in sea.lights {
    result.map(each => figure(each, light.color))
      == [light.packets.sum(count => Int(count)), light.absorbed, light.gone, light.emitted]
  }

  [
    line("Traveling", sea, light => light.traveling()),
    line("Absorbed", sea, light => light.absorbed),
    line("Gone", sea, light => light.gone),
    line("Emitted", sea, light => light.emitted),
  ]
}

spec fn figure(row: Line, color: Color) -> Int {
  match color {
    :red => row.red
    :green => row.green
    :blue => row.blue
  }
}
