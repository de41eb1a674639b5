// Designs to start from. They're of a likely size for Ouarzazate, but aren't any real plant's data.
import ./design { Design, Reheat }

pub const tower = Design {
  salt_in: 565,
  salt_out: 320,
  salt_capacity: 1.52,
  salt_minimum: 270,
  hot_tank: 18_000,
  water_in: 245,
  boiling_point: 324.7,
  steam_out: 520,
  water_capacity: 5.39,
  latent_heat: 1194.3,
  steam_capacity: 3.68,
  steam_flow: 120,
  minimum_pinch: 15,
}

pub const reheated_tower = Design {
  ..tower,
  reheat: Reheat { inlet: 330, outlet: 520, part: 90, capacity: 2.25 },
}

// The salt is barely hotter than the steam, so each degree at the pinch is worth a lot of flow.
const trough = Design {
  salt_in: 390,
  salt_out: 312,
  salt_capacity: 1.5,
  salt_minimum: 270,
  hot_tank: 40_000,
  water_in: 235,
  boiling_point: 311,
  steam_out: 370,
  water_capacity: 5.18,
  latent_heat: 1317.6,
  steam_capacity: 4.63,
  steam_flow: 180,
  minimum_pinch: 5,
}

// The water boils so low that the salt reaches its minimum long before the curves meet.
const process_steam = Design {
  salt_in: 420,
  salt_out: 300,
  salt_capacity: 1.5,
  salt_minimum: 260,
  hot_tank: 5000,
  water_in: 105,
  boiling_point: 212.4,
  steam_out: 300,
  water_capacity: 4.35,
  latent_heat: 1889.8,
  steam_capacity: 2.58,
  steam_flow: 10,
  minimum_pinch: 10,
}

pub table Example | title: Str                   | design: Design {
  power_tower     | "Power tower, 120 bar"       | tower
  with_reheat     | "Power tower with reheat"    | reheated_tower
  trough_field    | "Parabolic troughs, 100 bar" | trough
  factory         | "Factory steam, 20 bar"      | process_steam
}
