// Everything that the engineer chooses. The numbers are decimals, so that no rule has to round.
import fields { Fields }
import json { Json }

pub type Tenths = Decimal(1)
pub type Thousandths = Decimal(3)

pub type Celsius = Tenths where 0 <= it <= 900
pub type Kelvin = Tenths where 0.1 <= it <= 200

// In kJ/kg·K.
pub type HeatCapacity = Thousandths where 0.1 <= it <= 30

// In kJ/kg.
pub type LatentHeat = Tenths where 1 <= it <= 3000

// In kg/s.
pub type Flow = Tenths where 0.1 <= it <= 2000
pub type Tonnes = Int where 0 <= it <= 500_000
pub type Percent = Int where 1 <= it <= 100

// The part of the steam that comes back to the salt between turbines. It has its own pressure, so
// nothing here depends on the boiling point.
pub data Reheat { inlet: Celsius, outlet: Celsius, part: Percent, capacity: HeatCapacity }
  where inlet <= outlet

pub Reheat is Json
pub Reheat is Fields

// The salt always cools, and the water always boils. A Design may still be a bad one, which is for
// verdict.stet to say.
pub data Design {
  salt_in: Celsius,
  salt_out: Celsius,
  salt_capacity: HeatCapacity,
  salt_minimum: Celsius,
  hot_tank: Tonnes,
  water_in: Celsius,
  boiling_point: Celsius,
  steam_out: Celsius,
  water_capacity: HeatCapacity,
  latent_heat: LatentHeat,
  steam_capacity: HeatCapacity,
  steam_flow: Flow,
  minimum_pinch: Kelvin,

  // The boiling point that each heat capacity belongs to. It's none exactly when that's the
  // design's own, so that equal designs compare as equal.
  water_capacity_for: Celsius? = none,
  steam_capacity_for: Celsius? = none,
  reheat: Reheat? = none,
}
  where salt_out < salt_in
    and water_in <= boiling_point <= steam_out
    and water_capacity_for != boiling_point
    and steam_capacity_for != boiling_point

pub Design is Json
pub Design is Fields

// The heat capacities that depend on the pressure, which the salt's doesn't.
pub type Capacity = water | steam

// The boiling point at which this capacity was last entered or confirmed.
pub fn Capacity.belongs_to(self, design: Design) -> Celsius {
  match self {
    :water => design.water_capacity_for else design.boiling_point
    :steam => design.steam_capacity_for else design.boiling_point
  }
}

pub fn Capacity.is_in_doubt(self, design: Design) -> Bool {
  @belongs_to(design) != design.boiling_point
}

pub fn Design.tying(self, capacity: Capacity, boiling_point: Celsius) -> Design {
  claim every other: Capacity {
    other.belongs_to(result)
      == if other == capacity { boiling_point } else { other.belongs_to(self) }
  }

  claim result.confirmed() == @confirmed()

  elsewhere: Celsius? = if boiling_point == @boiling_point { none } else { boiling_point }
  match capacity {
    :water => Design { ..self, water_capacity_for: elsewhere }
    :steam => Design { ..self, steam_capacity_for: elsewhere }
  }
}

// The same numbers, with nothing in doubt.
pub fn Design.confirmed(self) -> Design {
  claim every capacity: Capacity { capacity.belongs_to(result) == @boiling_point }

  Design { ..self, water_capacity_for: none, steam_capacity_for: none }
}

// The water's two ends move with the boiling point if it would pass them.
pub fn Design.boiling_at(self, boiling_point: Celsius) -> Design {
  claim result.water_in == if boiling_point < @water_in { boiling_point } else { @water_in }
  claim result.steam_out == if boiling_point > @steam_out { boiling_point } else { @steam_out }
  claim result.confirmed() == Design {
    ..@confirmed(),
    boiling_point,
    water_in: result.water_in,
    steam_out: result.steam_out,
  }

  // No capacity is taken to be right for the new boiling point just because it was for the old.
  claim every capacity: Capacity { capacity.belongs_to(result) == capacity.belongs_to(self) }

  moved = Design {
    ..@confirmed(),
    boiling_point,
    water_in: min(@water_in, boiling_point),
    steam_out: max(@steam_out, boiling_point),
  }

  moved
    .tying(:water, Capacity.water.belongs_to(self))
    .tying(:steam, Capacity.steam.belongs_to(self))
}

// New reheat starts between the boiling point and Steam out. Reheat that's already there stays.
pub fn Design.with_reheat(self) -> Design {
  claim result == Design { ..self, reheat: result.reheat }
  claim result.reheat is some(reheat) and match @reheat {
    some(before) => reheat == before
    none => reheat.inlet == @boiling_point
      and reheat.outlet == @steam_out
      and reheat.part == 90
      and reheat.capacity == 2.25
  }

  if @reheat is not none { return self }
  Design {
    ..self,
    reheat: Reheat { inlet: @boiling_point, outlet: @steam_out, part: 90, capacity: 2.25 },
  }
}
