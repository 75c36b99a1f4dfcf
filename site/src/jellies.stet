// Jellyfish, which drift through the cutaway and flash. They're too clear to cast shadows, and they
// have no state, since the time alone says where each one is.
import shading { Rgb, Vec2, modulo, random, rgb, sin, smoothstep, vec2 }
import ./lattice { Direction, column_at, columns, row_at }
import ./sea { Sea }

const colors = [rgb(0.1, 1, 0.8), rgb(1.6, 0.25, 1), rgb(0.1, 0.55, 1.3)]

// A flash is over too soon for a hunter to be sure of it.
const flash_seconds: F32 = 1.5

// `pulse` is the angle that the bell has reached in its beat, and `flash` runs from 0 to 1.
pub data Jelly { at: Vec2, size: F32, color: Rgb, pulse: F32, flash: F32 }

pub fn swarm(time: F32) -> List<Jelly> {
  List.filled_by(colors.size, k => {
    pulse = time * (1.7 + random(k) * 0.6) + F32(k)
    x = modulo(F32(k) * 67 + 22 + time * (0.5 + F32(k) * 0.14), F32(columns) + 20) - 10
    y = 33 + sin(time * 0.045 + F32(k) * 2.3) * 9 + sin(pulse) * 0.3
    since_flash = modulo(time + F32(k) * 4.1, 11 + F32(k) * 2)
    flash = smoothstep(0, 0.25, since_flash) * smoothstep(flash_seconds, 0.5, since_flash)
    Jelly { at: vec2(x, y), size: 2.7 - F32(k) * 0.35, color: colors[k], pulse, flash }
  })
}

// The cells of the bell send packets out in every direction.
pub fn Jelly.shine(self, edit sea: Sea) {
  claim sea.adds_to(old sea)

  if @flash == 0 or not (2 < @at.x < F32(columns) - 2) { return }
  for y in row_at(@at.y - 2)..=row_at(@at.y + 2) {
    for x in column_at(@at.x - 2)..=column_at(@at.x + 2) {
      nearness = smoothstep(2.4, 0, (vec2(F32(x) + 0.5, F32(y) + 0.5) - @at).length())
      for direction in Direction.all {
        sea.emit(x, y, direction, @color * (@flash * nearness * 0.07))
      }
    }
  }
}
