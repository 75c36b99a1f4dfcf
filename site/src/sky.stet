// The sun, the moon and the clouds, and how much light they let into the sea.
// Places are measured in cells, so those in the sky have a negative y.
import math { pi }
import shading { Rgb, Vec2, cos, exp, mix, modulo, rgb, sin, smoothstep, vec2, white }
import ./lattice { columns }

pub const height: F32 = 14
const day_seconds: F32 = 170
const night_seconds: F32 = 70

// The sun by day, and the moon by night. `light` is white at noon. `lean` says how far its rays
// tilt to the right, from -1 to 1, and `elevation` is 0 on the horizon and 1 at its highest.
pub data Sun { at: Vec2, light: Rgb, lean: F32, elevation: F32, is_moon: Bool }

pub fn Sun.at_time(time: F32) -> Sun {
  since_dawn = modulo(time, day_seconds + night_seconds)
  is_moon = since_dawn >= day_seconds
  progress = if is_moon {
    (since_dawn - day_seconds) / night_seconds
  } else {
    since_dawn / day_seconds
  }

  (across, elevation) = (cos(progress * pi), sin(progress * pi))
  twilight = rgb(0.16, 0.13, 0.15)
  daylight = rgb(0.75, 0.5, 0.42).mix(white, smoothstep(0.25, 0.85, elevation))
  full_light = if is_moon { rgb(0.1, 0.13, 0.17) } else { daylight }
  risen = smoothstep(0, 0.45, elevation)
  Sun {
    at: vec2(F32(columns) / 2 - across * 46, 3.5 - (1 - (1 - elevation).powi(2)) * 11.5),
    light: twilight.mix(full_light, risen),
    lean: across * risen * 0.7,
    elevation,
    is_moon,
  }
}

// `size` is half of a cloud's width and height. One that `is_sent` is on its way to cover the sun.
pub data Cloud { at: Vec2, size: Vec2, speed: F32, is_sent: Bool = false }

// How much of a thing at this place the cloud hides, from 0 to 1.
pub fn Cloud.cover(self, place: Vec2) -> F32 {
  smoothstep(1.15, 0.45, ((place - @at) / (@size + vec2(1, 2))).length())
}

// The nearest place that a cloud can be taken to.
fn within_reach(place: Vec2) -> Vec2 {
  place.max(vec2(-20, 3 - height)).min(vec2(F32(columns) + 20, -3))
}

fn Cloud.glide(edit self, toward: Vec2, seconds: F32) {
  @at = @at.mix(within_reach(toward), seconds * 7)
}

pub type Sky { pub readonly sun: Sun, pub readonly clouds: List<Cloud> }

pub fn Sky.new(time: F32) -> Sky {
  clouds = [
    Cloud { at: vec2(14, -7.5), size: vec2(15, 4), speed: 0.75 },
    Cloud { at: vec2(112, -6.5), size: vec2(12, 3.4), speed: 1.05 },
    Cloud { at: vec2(160, -8.5), size: vec2(9, 2.8), speed: 0.55 },
  ]

  Sky { sun: Sun.at_time(time), clouds }
}

// A cloud that blows out of sight on the right comes back on the left.
pub fn Sky.step(edit self, time: F32, seconds: F32) {
  @sun = Sun.at_time(time)
  for edit cloud in @clouds {
    cloud.at.x = modulo(cloud.at.x + cloud.speed * seconds + 30, F32(columns) + 60) - 30
  }
}

pub fn Sky.cloud_nearest(self, place: Vec2) -> Int {
  claim not any cloud in @clouds {
    (cloud.at - place).length() < (@clouds[result].at - place).length()
  }

  var nearest = 0
  for index, cloud in @clouds {
    if (cloud.at - place).length() < (@clouds[nearest].at - place).length() { nearest = index }
  }

  nearest
}

// The hand wins, so a cloud that it pulls is no longer on its way to the sun.
pub fn Sky.pull_cloud(edit self, index: Int, toward: Vec2, seconds: F32) {
  @clouds[index].is_sent = false
  @clouds[index].glide(toward, seconds)
}

pub fn Sky.send_cloud(edit self) { @clouds[@cloud_nearest(@sun.at)].is_sent = true }

// The cloud that's nearest the sun has been sent, and the rest of the sky is as it was.
pub spec fn has_sent_nearest(before: Sky, after: Sky) -> Bool {
  nearest = before.cloud_nearest(before.sun.at)
  identical(after.sun, before.sun)
    and after.clouds.size == before.clouds.size
    and every k, cloud in before.clouds {
      identical(
        after.clouds[k],
        if k == nearest { Cloud { ..cloud, is_sent: true } } else { cloud },
      )
    }
}

// The sun keeps moving, so a cloud counts as there once it's within half a cell.
pub fn Sky.move_sent_clouds(edit self, seconds: F32) {
  for edit cloud in @clouds {
    if not cloud.is_sent { continue }
    cloud.glide(@sun.at, seconds)
    cloud.is_sent = (cloud.at - within_reach(@sun.at)).length() > 0.5
  }
}

// The share of the sun's light that gets past the clouds in front of it.
pub fn Sky.clearness(self) -> F32 {
  var clearness: F32 = 1
  for cloud in @clouds { clearness *= mix(1, 0.45, cloud.cover(@sun.at)) }
  clearness
}

// The light that reaches the surface. A cloud over the sun dims the whole sea, and any cloud casts
// a faint, wide shade on the water below it.
pub fn Sky.light_at(self, x: F32) -> Rgb {
  var light = @sun.light * @clearness()
  for cloud in @clouds {
    light *= 1 - 0.13 * exp(-((x - cloud.at.x) / (cloud.size.x * 2)).powi(2))
  }

  light
}
