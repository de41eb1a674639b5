// The table is checked against Wagner and Pruss's equations for saturated water (IAPWS, 1992).
// Their coefficients were written from memory too, but the two wouldn't agree by chance.
import ./examples { Example }

const critical_kelvin = 647.096
const critical_bar = 220.64
const critical_density = 322.0

// Each term is a coefficient and an exponent.
const pressure_terms = [
  (-7.85951783, 1.0), (1.84408259, 1.5), (-11.7866497, 3.0), (22.6807411, 3.5), (-15.9618719, 4.0),
  (1.80122502, 7.5),
]

const water_terms = [
  (1.99274064, 1.0 / 3.0),
  (1.09965342, 2.0 / 3.0),
  (-0.510839303, 5.0 / 3.0),
  (-1.75493479, 16.0 / 3.0),
  (-45.5170352, 43.0 / 3.0),
  (-674694.45, 110.0 / 3.0),
]

const steam_terms = [
  (-2.0315024, 2.0 / 6.0),
  (-2.6830294, 4.0 / 6.0),
  (-5.38626492, 8.0 / 6.0),
  (-17.2991605, 18.0 / 6.0),
  (-44.7586581, 37.0 / 6.0),
  (-63.9201063, 71.0 / 6.0),
]

fn series(terms: [(F64, F64)], kelvin: F64) -> F64 {
  terms.sum(((factor, exponent)) => factor * (1.0 - kelvin / critical_kelvin).pow(exponent))
}

fn bar_at(kelvin: F64) -> F64 {
  critical_bar * (critical_kelvin / kelvin * series(pressure_terms, kelvin)).exp()
}

// In kJ/kg, by Clapeyron's equation.
fn latent_heat_at(kelvin: F64) -> F64 {
  water_density = critical_density * (1.0 + series(water_terms, kelvin))
  steam_density = critical_density * series(steam_terms, kelvin).exp()
  kilopascals_per_kelvin = 100.0 * (bar_at(kelvin + 0.01) - bar_at(kelvin - 0.01)) / 0.02
  kelvin * kilopascals_per_kelvin * (1.0 / steam_density - 1.0 / water_density)
}

fn kelvin_at(bar: Int) -> F64 {
  var low = 273.15, high = critical_kelvin
  while high - low > 1e-6 {
    middle = (low + high) / 2.0
    if bar_at(middle) < F64(bar) { low = middle } else { high = middle }
  }

  low
}

test "each pressure's boiling data agree with the equations" (pressure: Pressure) {
  kelvin = kelvin_at(pressure.bar)
  expect "{pressure.boiling_point}" == (kelvin - 273.15).to_fixed(1)
  expect (F64(pressure.latent_heat) - latent_heat_at(kelvin)).abs() < 0.4
}

test "each example has the boiling data of the pressure in its title" (example: Example) {
  // The tower with reheat goes by the tower's title.
  title = if example == :with_reheat { Example.power_tower.title } else { example.title }
  expect pressure_of(example.design) is some(pressure) and title.ends_with(", {pressure.bar} bar")
}
