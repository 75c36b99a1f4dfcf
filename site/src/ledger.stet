// The count of the packets, as the page shows it.
import fields
import ./light { Light }

pub data Line { fate: Text, red: Int, green: Int, blue: Int }
pub Line is fields.Fields

fn line(fate: Str, lights: [Light], count: fn(Light) -> Int) -> Line {
  Line { fate, red: count(lights[0]), green: count(lights[1]), blue: count(lights[2]) }
}

// `lights` has one for each Color, in order.
pub fn lines(lights: [Light]) -> List<Line> {
  // In each color, the first three lines add up to the fourth.
  claim result.size == 4
  claim result[0].red + result[1].red + result[2].red == result[3].red
  claim result[0].green + result[1].green + result[2].green == result[3].green
  claim result[0].blue + result[1].blue + result[2].blue == result[3].blue

  [
    line("Traveling", lights, light => light.traveling()),
    line("Absorbed", lights, light => light.absorbed),
    line("Gone", lights, light => light.gone),
    line("Emitted", lights, light => light.emitted),
  ]
}
