// Ice splits light into two waves, and delays one of them. Between crossed filters, each
// wavelength then gets through more or less, which gives the colors of the Michel-Lévy chart.
import colors { Color }
import math { pi }

// Each part is a share of the lamp's light, from 0 to 1.
pub data Light { red: F64 = 0.0, green: F64 = 0.0, blue: F64 = 0.0 }
pub Light is vector

pub fn Light.brightness(self) -> F64 { (@red + @green + @blue) / 3.0 }

pub fn Light.color(self) -> Color { colors.rgb(encode(@red), encode(@green), encode(@blue)) }

fn encode(share: F64) -> u8 {
  u8((colors.linear_to_srgb(share) * 255.0).round().to_int_clamped(0, 255))
}

// What a wavelength, in nanometers, adds to a screen's white.
data Band { wavelength: F64, share: Light }

const bands: List<Band> = white_bands()

// The light that passes when one wave is delayed by so many nanometers, with the crystal turned
// to its brightest.
pub fn after_delay(delay: F64) -> Light {
  var total = Light {}
  for band in bands {
    total = total + band.share * (pi * delay / band.wavelength).sin().powi(2)
  }

  // A few of these colors are purer than a screen can show.
  Light {
    red: total.red.clamp(0.0, 1.0),
    green: total.green.clamp(0.0, 1.0),
    blue: total.blue.clamp(0.0, 1.0),
  }
}

// The visible spectrum in 16 bands, scaled so that they add up to white.
fn white_bands() -> List<Band> {
  wavelengths = List.filled_by(16, i => 400.0 + 20.0 * F64(i))
  var white = Light {}
  for wavelength in wavelengths { white = white + color_of(wavelength) }
  wavelengths.map(wavelength => {
    Light { red, green, blue } = color_of(wavelength)
    share = Light { red: red / white.red, green: green / white.green, blue: blue / white.blue }
    Band { wavelength, share }
  })
}

// The eye's response is Wyman, Sloan and Shirley's fit (2013) to the CIE 1931 observer.
fn color_of(wavelength: F64) -> Light {
  x = 1.056 * bump(wavelength, 599.8, 37.9, 31.0)
    + 0.362 * bump(wavelength, 442.0, 16.0, 26.7)
    - 0.065 * bump(wavelength, 501.1, 20.4, 26.2)
  y = 0.821 * bump(wavelength, 568.8, 46.9, 40.5) + 0.286 * bump(wavelength, 530.9, 16.3, 31.1)
  z = 1.217 * bump(wavelength, 437.0, 11.8, 36.0) + 0.681 * bump(wavelength, 459.0, 26.0, 13.8)
  Light {
    red: 3.2406 * x - 1.5372 * y - 0.4986 * z,
    green: -0.9689 * x + 1.8758 * y + 0.0415 * z,
    blue: 0.0557 * x - 0.2040 * y + 1.0570 * z,
  }
}

fn bump(at: F64, peak: F64, width_below: F64, width_above: F64) -> F64 {
  width = if at < peak { width_below } else { width_above }
  (-0.5 * ((at - peak) / width).powi(2)).exp()
}

test "the colors come in the order of the Michel-Lévy chart" {
  expect after_delay(0.0).color() == colors.rgb(0, 0, 0)

  white = after_delay(260.0)
  expect white.red > 0.85 and white.green > 0.85 and white.blue > 0.85
  orange = after_delay(430.0)
  expect orange.red > orange.green > orange.blue
  violet = after_delay(560.0)
  expect violet.blue > violet.red > violet.green
  blue = after_delay(650.0)
  expect blue.blue > blue.green > blue.red
}

test "no color along the way could be taken for darkness" {
  for delay in 100..1800 { expect after_delay(F64(delay)).brightness() > 0.1 }
}
