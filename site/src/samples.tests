import ./design { Design }

// A design to work out by hand. A kilogram of water gains 400 + 1,200 + 400 = 2,000 kJ, which is
// 200 MW in all. The salt is at 300, 350, 500 and 550 °C, and so 100, 50, 200 and 90 K hotter.
pub const plain = Design {
  salt_in: 550,
  salt_out: 300,
  salt_capacity: 1.6,
  salt_minimum: 240,
  hot_tank: 9000,
  water_in: 200,
  boiling_point: 300,
  steam_out: 460,
  water_capacity: 4,
  latent_heat: 1200,
  steam_capacity: 2.5,
  steam_flow: 100,
  minimum_pinch: 10,
}
