// What each color of the roast looks like.
import shading { Rgb, srgb }
import ./bean { Color }

data Stop { color: Int, shade: Rgb }

// Even the raw green is paler than the yellow that follows it, so a bean never looks lighter.
const stops = [
  Stop { color: 0, shade: srgb(0xbccb94) },
  Stop { color: 60_000, shade: srgb(0xd3bd68) },
  Stop { color: 180_000, shade: srgb(0xd19a48) },
  Stop { color: 370_000, shade: srgb(0xb06c32) },
  Stop { color: 550_000, shade: srgb(0x824624) },
  Stop { color: 760_000, shade: srgb(0x502a18) },
  Stop { color: bean.charcoal, shade: srgb(0x181210) },
]

pub fn of(color: Color) -> Rgb {
  next = stops.find_where(stop => stop.color > color) else return stops[stops.size - 1].shade
  (from, to) = (stops[next - 1], stops[next])
  from.shade.mix(to.shade, F32(color - from.color) / F32(to.color - from.color))
}

fn luminance(shade: Rgb) -> F32 { 0.2126 * shade.r + 0.7152 * shade.g + 0.0722 * shade.b }

test "each color looks darker than the one before" {
  for color in 1000..=bean.charcoal by 1000 {
    expect luminance(of(color)) < luminance(of(color - 1000))
  }
}
