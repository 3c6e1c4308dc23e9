// The snow follows the birds south, and draws back ahead of them in spring. It's only scenery.
import math { pi }
import shading { Rgb, Rgba, Vec2, mix, noise, rgb, smoothstep, vec2 }
import ../rules/calendar { season_hours }

const snow = rgb(0.075, 0.1, 0.165)
const turning_leaves = rgb(2.3, 1.05, 0.55)
const new_leaves = rgb(0.8, 1.55, 0.8)

// The cold comes this many hours behind the calendar.
const lag = 70.0

// Snow lies on land that's colder than `snow_line`, and `leaves` tints the land just short of that.
pub data Season { snow_line: F32, leaves: Rgb }

pub fn Season.at(hours: F64) -> Season {
  angle = (hours - lag) / F64(season_hours) * pi
  Season {
    snow_line: 62 + 17 * F32(angle.cos()),
    leaves: new_leaves.mix(turning_leaves, smoothstep(-0.4, 0.4, F32(angle.sin()))),
  }
}

// The ground's alpha is how cold it is, and is 0 at sea.
pub fn Season.dress(self, ground: Rgba, point: Vec2, seconds: F32) -> Rgb {
  if ground.a == 0 { return ground.rgb() }
  frost = ground.a - @snow_line
  leafy = ground.rgb()
    .mix(ground.rgb() * @leaves, smoothstep(-16, -3, frost) * smoothstep(66, 56, ground.a))
  snowy = leafy.mix(snow * (0.4 + ground.g * 14), smoothstep(-2, 3, frost))
  clouds =
    noise(point / 700 - vec2(seconds * 0.03, 0)) * noise(point / 290 - vec2(seconds * 0.06, 5))
  snowy * mix(1.1, 0.72, smoothstep(0.1, 0.6, clouds))
}
