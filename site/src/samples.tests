import ./design { Design, Reheat }
import ./drag { Grip }

// A design to work out by hand. A kilogram of water gains 400 + 1,200 + 400 = 2,000 kJ, which is
// 200 MW in all. The salt is at 300, 350, 500 and 550 °C, and so 100, 50, 200 and 90 K hotter.
pub const plain = Design {
  salt_in: 550,
  salt_out: 300,
  salt_capacity: 1.6,
  salt_minimum: 240,
  hot_tank: 9000,
  water_in: 200,
  boiling_point: 300,
  steam_out: 460,
  water_capacity: 4,
  latent_heat: 1200,
  steam_capacity: 2.5,
  steam_flow: 100,
  minimum_pinch: 10,
}

// The plain design, whose reheater gives 80% × 2.5 × 250 = 500 kJ more, to make 250 MW. The salt is
// at 300, 340, 460 and 550 °C, and so 190 and 30 K hotter than the reheater's ends. Of its 625
// kg/s, 4/9 goes through the superheater and 5/9 through the reheater.
pub const plain_reheat = Reheat { inlet: 270, outlet: 520, part: 80, capacity: 2.5 }
pub const reheated = Design { ..plain, reheat: plain_reheat }

// A design in which no two numbers are alike, and rounding a figure the wrong way changes it. Its
// shares, and their megawatts, wouldn't add up if each were rounded alone.
//
//   A kilogram of water gains  476.484 + 1,389.9 + 537.045 = 2,403.430 kJ
//   which in percent is        19.825 + 57.830 + 22.345
//   and in all is              50.507 + 147.329 + 56.927 = 254.764 MW
//   The salt is at             302.3, 350.693, 491.856 and 546.4 °C
//   which is hotter by         99.2, 46.493, 187.656 and 73.9 K
//   Its flow                   687.993 kg/s lasts 6.378 h, or 382.66 minutes
//   The least flow             586.379 kg/s lasts 7.483 h, and leaves at 260.0 °C
pub const uneven = Design {
  salt_in: 546.4,
  salt_out: 302.3,
  salt_capacity: 1.517,
  salt_minimum: 243.6,
  hot_tank: 15_796,
  water_in: 203.1,
  boiling_point: 304.2,
  steam_out: 472.5,
  water_capacity: 4.713,
  latent_heat: 1389.9,
  steam_capacity: 3.191,
  steam_flow: 106,
  minimum_pinch: 12.5,
}

// All that can be dragged on the graph.
pub const grips: List<Grip> = [
  :salt_line,
  :end(:salt_in),
  :end(:salt_out),
  :end(:water_in),
  :end(:steam_out),
  :end(:reheat_in),
  :end(:reheat_out),
]
