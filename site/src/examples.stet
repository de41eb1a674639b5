// Designs to start from. They're of a likely size for Ouarzazate, but aren't any real plant's data.
import ./design { Design }

pub const tower = Design {
  salt_in: 565,
  salt_out: 320,
  salt_capacity: 1.52,
  salt_minimum: 270,
  hot_tank: 18_000,
  water_in: 245,
  boiling_point: 324.7,
  steam_out: 520,
  water_capacity: 5.39,
  latent_heat: 1194.3,
  steam_capacity: 3.68,
  steam_flow: 120,
  minimum_pinch: 15,
}
