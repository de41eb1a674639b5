// Everything that the engineer chooses. The numbers are decimals, so that no rule has to round.
import fields { Fields }
import json { Json }

pub type Tenths = Decimal(1)
pub type Thousandths = Decimal(3)

pub type Celsius = Tenths where 0 <= it <= 900
pub type Kelvin = Tenths where 0.1 <= it <= 200

// In kJ/kg·K.
pub type HeatCapacity = Thousandths where 0.1 <= it <= 30

// In kJ/kg.
pub type LatentHeat = Tenths where 1 <= it <= 3000

// In kg/s.
pub type Flow = Tenths where 0.1 <= it <= 2000
pub type Tonnes = Int where 0 <= it <= 500_000

// The salt always cools, and the water always boils. A Design may still be a bad one, which is for
// verdict.stet to say.
pub data Design {
  salt_in: Celsius,
  salt_out: Celsius,
  salt_capacity: HeatCapacity,
  salt_minimum: Celsius,
  hot_tank: Tonnes,
  water_in: Celsius,
  boiling_point: Celsius,
  steam_out: Celsius,
  water_capacity: HeatCapacity,
  latent_heat: LatentHeat,
  steam_capacity: HeatCapacity,
  steam_flow: Flow,
  minimum_pinch: Kelvin,
} where salt_out < salt_in and water_in <= boiling_point <= steam_out

pub Design is Json
pub Design is Fields

// The water's two ends move with the boiling point if it would pass them.
pub fn Design.boiling_at(self, boiling_point: Celsius) -> Design {
  claim result.water_in == if boiling_point < @water_in { boiling_point } else { @water_in }
  claim result.steam_out == if boiling_point > @steam_out { boiling_point } else { @steam_out }
  claim result
    == Design { ..self, boiling_point, water_in: result.water_in, steam_out: result.steam_out }

  Design {
    ..self,
    boiling_point,
    water_in: min(@water_in, boiling_point),
    steam_out: max(@steam_out, boiling_point),
  }
}
