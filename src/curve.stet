// Finds how many months a household is housed, without comparing its luck with twelve months' odds.
//
// The months are a logarithm of the luck. At the usual rates of leaving a cubic is very close to
// that, so each lane has one. Its height never falls as luck does, so trying it on the twelve odds
// shows how near a whole month it has to be for an answer to be in doubt. A poor fit can't give a
// wrong answer, only more doubt.
import masks
import ./chance { Chance }
import ./odds { Length, Row, width }

part proofs/curve

// A height is a fraction of this many months.
const span = 20

// Everyone is housed for at least this long, so no height is less.
const one_month = 3277

// These limits add up to 16 bits, and leave room for a good fit up to about 30% a year.
type Constant = u16 where one_month <= it <= 4095
type Linear = u16 where it <= 48_500
type Square = u16 where it <= 9000
type Cube = u16 where it <= 3900

pub type Curve {
  least: Row<u16> = [0; width],    // Any lower luck is treated as this, which stays all year.
  stretch: Row<u16> = [0; width],  // spreads the rest of the luck over 16 bits
  constant: Row<Constant> = [one_month; width],
  linear: Row<Linear> = [0; width],
  square: Row<Square> = [0; width],
  cube: Row<Cube> = [0; width],
  doubt: Row<u16> = [0; width],  // the largest fraction of a month that's in doubt
}

// In each lane, the curve is in doubt throughout, or each month's odds come out at the start of the
// month after it, or no further into that than the doubt.
pub spec fn Curve.fits(self, staying: [Row<u16>; 12]) -> Bool {
  every k in 0..width {
    @is_stretch(k)
      and (@doubt[k] == 0xffff
        or every month in 0..12 { 0 <= @error(staying[month][k], k, month) <= @doubt[k] })
  }
}

// `stays` is the chance for one month, and row n of `staying` has the rough odds for n + 1.
pub simd fn Curve.new(stays: Row<Chance>, staying: [Row<u16>; 12]) -> Curve {
  claim result.fits(staying)

  var curve = Curve {}
  for k in 0..width {
    // Going on for half a month more keeps those who stay all year out of doubt.
    half_month = max(staying[10][k].saturating_sub(staying[11][k]) / 2, 1)
    curve.least[k] = max(staying[11][k].saturating_sub(half_month), 1)
  }

  for k in 0..width {
    curve.stretch[k] = u16(0xffff / (0x1_0000 - i32(curve.least[k])))
  }

  for k in 0..width {
    (curve.linear[k], curve.square[k], curve.cube[k]) = fit(stays[k], curve.stretch[k])
  }

  // Lift the curve until no error is negative. The largest is then the doubt.
  (lowest, _) = curve.errors(staying)
  for k in 0..width {
    curve.constant[k] = u16((one_month + (span - 1 - lowest[k]) / span).clamp(one_month, 4095))
  }

  (below, above) = curve.errors(staying)
  for k in 0..width {
    curve.doubt[k] = if below[k] < 0 { 0xffff } else { u16(above[k].clamp(0, 0xffff)) }
  }

  curve
}

// Returns the terms of the cubic that's right at 0, 4, 9 and 12 months, by Newton's differences.
inline fn fit(stays: Chance, stretch: u16) -> (Linear, Square, Cube) {
  monthly = F32(stays) / F32(chance.certain)
  four = (monthly * monthly) * (monthly * monthly)
  a = (1.0 - four) * F32(stretch)
  b = (1.0 - four * four * monthly) * F32(stretch)
  c = (1.0 - four * four * four) * F32(stretch)
  slope = (9.0 / b - 4.0 / a) / (b - a)
  bend = ((12.0 / c - 9.0 / b) / (c - b) - slope) / (c - a)
  (
    to_height(4.0 / a - slope * a + bend * a * b, 48_500),
    to_height(slope - bend * (a + b), 9000),
    to_height(bend, 3900),
  )
}

inline fn to_height(months: F32, most: u16) -> u16 {
  claim result <= most

  u16((months * (65_536.0 / F32(span)) + 0.5).to_int_clamped(0, Int(most)))
}

// The least and the most that a month's odds come out above the month after it, which is the first
// that a household with less luck is also housed for. They're in 65,536ths of a month.
inline fn Curve.errors(self, staying: [Row<u16>; 12]) -> (Row<i32>, Row<i32>) {
  claim every k in 0..width {
    every month in 0..12 {
      result.0[k] <= @error(staying[month][k], k, month) <= result.1[k]
    }
  }

  var lowest = [i32.max_value(); width], highest = [i32.min_value(); width]
  for month, row in staying {
    heights = @heights(row)
    for k in 0..width {
      error = i32(heights[k]) * span - i32((month + 2) << 16)
      (lowest[k], highest[k]) = (min(lowest[k], error), max(highest[k], error))
    }
  }

  (lowest, highest)
}

// Returns the months for this rough luck, or none if they're in doubt in any lane. Any number over
// twelve means that it outlasts a year.
pub inline fn Curve.months(
  self,
  drawn: Row<u16>,
  staying: ProofOnly<[Row<u16>; 12]>,
) -> Row<Length>? {
  proved require @fits(staying)
  claim if result is some(months) {
    every k in 0..width {
      months[k] >= 1 and every month in 0..12 {
        if months[k] > month + 1 {
          drawn[k] < staying[month][k]
        } else {
          drawn[k] > staying[month][k]
        }
      }
    }
  }

  heights = @heights(drawn)
  if masks.bitmask_x32(k => heights[k] *% span <= @doubt[k]) != 0 { return none }
  var months: Row<Length> = [0; width]
  for k in 0..width { months[k] = times(heights[k], span) }
  prove every k in 0..width { months[k] == @height(drawn[k], k) * span / 0x1_0000 }
  prove every k in 0..width {
    every month in 0..12 {
      if months[k] > month + 1 {
        drawn[k] < staying[month][k]
      } else {
        drawn[k] > staying[month][k]
      }
    }
  } by {
    height_falls(self, drawn[k], staying[month][k], k)
    height_falls(self, staying[month][k], drawn[k], k)
  }

  months
}

inline fn Curve.heights(self, drawn: Row<u16>) -> Row<u16> {
  claim every k in 0..width { result[k] == @height(drawn[k], k) }

  var heights = [u16(0); width]
  for k in 0..width {
    x = @stretched(drawn[k], k)
    square = times(x, @cube[k]) + @square[k]
    linear = times(x, square) + @linear[k]
    heights[k] = times(x, linear) + @constant[k]
  }

  heights
}

// This is (2^16 - luck) * stretch, worked out modulo 2^16. `stretch` is chosen to keep it below
// that.
inline fn Curve.stretched(self, drawn: u16, lane: Int) -> u16 {
  require 0 <= lane < width

  max(drawn, @least[lane]) *% (0 -% @stretch[lane])
}

// Multiplies by a fraction of 2^16.
pub inline fn times(fraction: u16, n: u16) -> u16 {
  claim result <= n

  u16((u32(fraction) * u32(n)) >> 16)
}
