// Why a curve that fits the twelve months' odds is right about all other luck.
part of curve

// `stretch` spreads the luck from `least` up over no more than 16 bits.
spec fn Curve.is_stretch(self, lane: Int) -> Bool {
  0 <= lane < width and (0x1_0000 - @least[lane]) * @stretch[lane] <= 0xffff
}

spec fn cubic(x: Int, constant: Int, linear: Int, square: Int, cube: Int) -> Int {
  x * (x * (x * cube / 0x1_0000 + square) / 0x1_0000 + linear) / 0x1_0000 + constant
}

spec fn Curve.height(self, drawn: u16, lane: Int) -> Int {
  require 0 <= lane < width
  claim one_month <= result <= 0xffff

  cubic(@stretched(drawn, lane), @constant[lane], @linear[lane], @square[lane], @cube[lane])
}

spec fn Curve.error(self, odds: u16, lane: Int, month: Int) -> Int {
  require 0 <= lane < width

  @height(odds, lane) * span - (month + 2) * 0x1_0000
}

proof fn stretched_falls(curve: Curve, drawn: u16, lane: Int) {
  require curve.is_stretch(lane)

  spec rest = 0x1_0000 - max(drawn, curve.least[lane])
  claim curve.stretched(drawn, lane) == rest * curve.stretch[lane]
}

proof fn times_rises(x: Int, n: Int, more_x: Int, more_n: Int) {
  require 0 <= x <= more_x, 0 <= n <= more_n
  claim 0 <= x * n / 0x1_0000 <= more_x * more_n / 0x1_0000
}

proof fn height_falls(curve: Curve, drawn: u16, more: u16, lane: Int) {
  require curve.is_stretch(lane)
  claim if drawn <= more { curve.height(drawn, lane) >= curve.height(more, lane) }

  if drawn <= more {
    stretched_falls(curve, drawn, lane)
    (x, y) = (Int(curve.stretched(more, lane)), Int(curve.stretched(drawn, lane)))
    (cube, square, linear) =
      (Int(curve.cube[lane]), Int(curve.square[lane]), Int(curve.linear[lane]))
    (x2, y2) = (x * cube / 0x1_0000 + square, y * cube / 0x1_0000 + square)
    times_rises(x, x2, y, y2)
  }
}
