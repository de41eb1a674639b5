// A design's numbers by name, so that fields, handles and keys can all change them in one way.
import ./design { Capacity, Design, Reheat, Tenths, Thousandths }

must only panic explicitly

// A setting's value is counted in its last decimal place, so 565.0 °C is 5650.
pub table Setting | label: Str             | unit: Str | places: u8 | lowest: Int | highest: Int {
  salt_in         | "Salt in"              | "°C"      | 1          | 0           | 9000
  salt_out        | "Salt out"             | "°C"      | 1          | 0           | 9000
  salt_capacity   | "Salt heat capacity"   | "kJ/kg·K" | 3          | 100         | 30_000
  salt_minimum    | "Salt minimum"         | "°C"      | 1          | 0           | 9000
  hot_tank        | "Hot tank holds"       | "t"       | 0          | 0           | 500_000
  water_in        | "Water in"             | "°C"      | 1          | 0           | 9000
  boiling_point   | "Boiling point"        | "°C"      | 1          | 0           | 9000
  steam_out       | "Steam out"            | "°C"      | 1          | 0           | 9000
  water_capacity  | "Water heat capacity"  | "kJ/kg·K" | 3          | 100         | 30_000
  latent_heat     | "Latent heat"          | "kJ/kg"   | 1          | 10          | 30_000
  steam_capacity  | "Steam heat capacity"  | "kJ/kg·K" | 3          | 100         | 30_000
  steam_flow      | "Steam flow"           | "kg/s"    | 1          | 1           | 20_000
  reheat_in       | "Reheat in"            | "°C"      | 1          | 0           | 9000
  reheat_out      | "Reheat out"           | "°C"      | 1          | 0           | 9000
  reheated_part   | "Reheated part"        | "%"       | 0          | 1           | 100
  reheat_capacity | "Reheat heat capacity" | "kJ/kg·K" | 3          | 100         | 30_000
  minimum_pinch   | "Minimum pinch"        | "K"       | 1          | 1           | 2000
}

pub table setting_for(capacity: Capacity) -> Setting {
  :water => :water_capacity
  :steam => :steam_capacity
}

// It's none for one of the reheat's numbers, in a design that has no reheat.
pub fn Setting.value_in(self, design: Design) -> Int? {
  match self {
    :salt_in => design.salt_in.units
    :salt_out => design.salt_out.units
    :salt_capacity => design.salt_capacity.units
    :salt_minimum => design.salt_minimum.units
    :hot_tank => design.hot_tank
    :water_in => design.water_in.units
    :boiling_point => design.boiling_point.units
    :steam_out => design.steam_out.units
    :water_capacity => design.water_capacity.units
    :latent_heat => design.latent_heat.units
    :steam_capacity => design.steam_capacity.units
    :steam_flow => design.steam_flow.units
    :reheat_in => (try design.reheat).inlet.units
    :reheat_out => (try design.reheat).outlet.units
    :reheated_part => (try design.reheat).part
    :reheat_capacity => (try design.reheat).capacity.units
    :minimum_pinch => design.minimum_pinch.units
  }
}

// The lowest and highest values that keep the design's end temperatures in order.
pub fn Setting.limits_in(self, design: Design) -> (Int, Int) {
  claim if @value_in(design) is some(value) { result.0 <= value <= result.1 }

  match self {
    :salt_in => (design.salt_out.units + 1, @highest)
    :salt_out => (@lowest, design.salt_in.units - 1)
    :water_in => (@lowest, design.boiling_point.units)
    :steam_out => (design.boiling_point.units, @highest)
    :reheat_in if design.reheat is some(reheat) => (@lowest, reheat.outlet.units)
    :reheat_out if design.reheat is some(reheat) => (reheat.inlet.units, @highest)
    else => (@lowest, @highest)
  }
}

// The design with this setting as near to `wanted` as its limits allow. It never adds reheat.
pub fn Setting.set_in(self, design: Design, wanted: Int) -> Design {
  claim match @value_in(design) {
    some(_) => @value_in(result) == wanted.clamp(@limits_in(design).0, @limits_in(design).1)
    none => result == design
  }

  claim every other: Setting {
    other == self
      or other.value_in(result) == other.value_in(design)
      or (self == :boiling_point and other is :water_in | :steam_out)
  }

  claim if self == :boiling_point { result == design.boiling_at(result.boiling_point) }

  // Entering a capacity settles the doubt about it, and no other entry does.
  claim every capacity: Capacity {
    capacity.belongs_to(result)
      == if self == setting_for(capacity) {
        design.boiling_point
      } else {
        capacity.belongs_to(design)
      }
  }

  (lowest, highest) = @limits_in(design)
  value = wanted.clamp(lowest, highest)
  match self {
    :salt_in => Design { ..design, salt_in: Tenths.units(value) }
    :salt_out => Design { ..design, salt_out: Tenths.units(value) }
    :salt_capacity => Design { ..design, salt_capacity: Thousandths.units(value) }
    :salt_minimum => Design { ..design, salt_minimum: Tenths.units(value) }
    :hot_tank => Design { ..design, hot_tank: value }
    :water_in => Design { ..design, water_in: Tenths.units(value) }
    :boiling_point => design.boiling_at(Tenths.units(value))
    :steam_out => Design { ..design, steam_out: Tenths.units(value) }
    :water_capacity => Design {
      ..design,
      water_capacity: Thousandths.units(value),
      water_capacity_for: none,
    }
    :latent_heat => Design { ..design, latent_heat: Tenths.units(value) }
    :steam_capacity => Design {
      ..design,
      steam_capacity: Thousandths.units(value),
      steam_capacity_for: none,
    }
    :steam_flow => Design { ..design, steam_flow: Tenths.units(value) }
    :reheat_in if design.reheat is some(reheat) => Design {
      ..design,
      reheat: Reheat { ..reheat, inlet: Tenths.units(value) },
    }
    :reheat_out if design.reheat is some(reheat) => Design {
      ..design,
      reheat: Reheat { ..reheat, outlet: Tenths.units(value) },
    }
    :reheated_part if design.reheat is some(reheat) => Design {
      ..design,
      reheat: Reheat { ..reheat, part: value },
    }
    :reheat_capacity if design.reheat is some(reheat) => Design {
      ..design,
      reheat: Reheat { ..reheat, capacity: Thousandths.units(value) },
    }
    :reheat_in | :reheat_out | :reheated_part | :reheat_capacity => design
    :minimum_pinch => Design { ..design, minimum_pinch: Tenths.units(value) }
  }
}

// The limits refuse nothing that a design can hold, and apart from its doubt, a design has no
// number without a setting.
pub proof fn any_design_is_reached(from: Design, to: Design, setting: Setting) {
  require every other: Setting {
    other == setting or other.value_in(from) == other.value_in(to)
  }

  claim match setting.value_in(to) {
    some(value) => setting.set_in(from, value).confirmed() == to.confirmed()
    none => from.confirmed() == to.confirmed()
  }
}

pub proof fn confirming_changes_no_number(design: Design, setting: Setting) {
  claim setting.value_in(design.confirmed()) == setting.value_in(design)
}

// Writes a value with this setting's decimal places.
pub fn Setting.format(self, value: Int) -> Text {
  match @places {
    0 => "{value}"
    1 => "{Tenths.units(value)}"
    else => "{Thousandths.units(value)}"
  }
}

pub fn Setting.with_unit(self, value: Int) -> Text {
  if @unit == "%" { "{@format(value)}%" } else { "{@format(value)} {@unit}" }
}
