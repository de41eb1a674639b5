// Whether a design is accepted, and if it isn't, why.
import ./design { Design }
import ./heat { Corner, salt_at }
import ./pinch { gap_at, pinch }

must not panic

pub fn is_pinch_too_narrow(design: Design) -> Bool {
  // Though it goes by the pinch that's shown, the answer is that of the exact gaps.
  claim result == any corner: Corner {
    10 * gap_at(design, corner).top < design.minimum_pinch.units * gap_at(design, corner).bottom
  }

  pinch(design) < design.minimum_pinch
}

pub fn is_salt_too_cold(design: Design) -> Bool {
  claim result == any corner: Corner {
    10 * salt_at(design, corner).top < design.salt_minimum.units * salt_at(design, corner).bottom
  }

  design.salt_out < design.salt_minimum
}

pub fn is_accepted(design: Design) -> Bool {
  claim result == not (is_pinch_too_narrow(design) or is_salt_too_cold(design))

  // No accepted design needs heat to flow from the colder side to the hotter.
  claim if result {
    every corner: Corner { gap_at(design, corner).top > 0 }
  }

  not is_pinch_too_narrow(design) and not is_salt_too_cold(design)
}
