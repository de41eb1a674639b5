import ./design { Tenths }

// This leaves room to round a Ratio without overflow.
pub type Term = Int where -400_000_000_000_000_000 <= it <= 400_000_000_000_000_000

// An exact fraction. The rules answer in these, and an answer is rounded only to be shown.
pub data Ratio { top: Term, bottom: Term } where bottom > 0

// The nearest tenth, with a tie going up.
pub fn Ratio.rounded(self) -> Tenths {
  claim -@bottom < 2 * (result.units * @bottom - 10 * @top) <= @bottom

  Tenths.units((20 * @top + @bottom).floor_div(2 * @bottom))
}

pub fn Ratio.rounded_down(self) -> Tenths {
  claim result.units * @bottom <= 10 * @top < (result.units + 1) * @bottom

  Tenths.units((10 * @top).floor_div(@bottom))
}

pub fn Ratio.rounded_up(self) -> Tenths {
  claim (result.units - 1) * @bottom < 10 * @top <= result.units * @bottom

  Tenths.units((10 * @top).ceil_div(@bottom))
}

pub fn Ratio.to_float(self) -> F64 { F64(@top) / F64(@bottom) }

expect Ratio { top: 1, bottom: 4 }.rounded() == 0.3
expect Ratio { top: 2, bottom: 3 }.rounded_down() == 0.6
expect Ratio { top: -1, bottom: 100 }.rounded_down() == -0.1
expect Ratio { top: 1, bottom: 3 }.rounded_up() == 0.4
