// Boiling data for common pressures, to save looking them up.
import ./design { Celsius, Design, LatentHeat }

pub table Pressure | bar: Int | boiling_point: Celsius | latent_heat: LatentHeat {
  bar_20           | 20       | 212.4                  | 1889.8
  bar_40           | 40       | 250.4                  | 1713.5
  bar_60           | 60       | 275.6                  | 1570.8
  bar_80           | 80       | 295.0                  | 1441.5
  bar_100          | 100      | 311.0                  | 1317.6
  bar_120          | 120      | 324.7                  | 1194.3
  bar_140          | 140      | 336.7                  | 1067.2
  bar_160          | 160      | 347.4                  | 931.1
}

// At a higher pressure, water boils at a higher temperature and takes less heat to do it.
claim every low: Pressure {
  every high: Pressure {
    if low.bar < high.bar {
      low.boiling_point < high.boiling_point and low.latent_heat > high.latent_heat
    }
  }
}

// It's none if the design's boiling data are the engineer's own.
pub fn pressure_of(design: Design) -> Pressure? {
  Pressure.all.first_where(
    it => it.boiling_point == design.boiling_point and it.latent_heat == design.latent_heat
  )
}

pub fn Pressure.set_in(self, design: Design) -> Design {
  claim pressure_of(result) == self

  // Apart from the latent heat, it's as if only the boiling point had been entered.
  claim Design { ..result, latent_heat: design.latent_heat } == design.boiling_at(@boiling_point)

  Design { ..design.boiling_at(@boiling_point), latent_heat: @latent_heat }
}
