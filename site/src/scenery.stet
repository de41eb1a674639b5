// The land behind the plant. Its sky tells the time, and its town is lit while there's steam.
import random
import ./night { Minute }

const twilight_minutes = 110.0

data Star { x: F64, y: F64, radius: F64 }

const stars = scatter_stars()

fn scatter_stars() -> List<Star> {
  var rng = random.new(7)
  List.filled_by(110, _ => Star {
    x: 1200.0 * rng.float(),
    y: 170.0 * rng.float(),
    radius: 0.4 + rng.float(),
  })
}

data House { x: Int, width: Int, floors: Int }

const town = [
  House { x: 196, width: 42, floors: 2 },
  House { x: 240, width: 28, floors: 4 },
  House { x: 270, width: 56, floors: 3 },
  House { x: 328, width: 28, floors: 5 },
  House { x: 358, width: 42, floors: 2 },
  House { x: 402, width: 28, floors: 3 },
  House { x: 432, width: 56, floors: 1 },
]

pub view Scenery(minute: Minute, is_lit: Bool) {
  <g aria-hidden="true">
    <Sky minute={minute}/>
    <path
      class="atlas"
      d="M0 170 l70 -30 45 14 75 -44 50 28 40 -12 80 36 90 -52 40 20 45 -30 95 54 70 -22 90 36 110 -28 90 30 100 -20 110 26 V230 H0 Z"
    />
    <path class="foothills" d="M0 200 Q150 172 330 196 T700 194 T1200 190 V230 H0 Z"/>
    <rect class="ground" y="218" width="1200" height="100%"/>
    <g class="town" class.lit={is_lit}>
      for house in town key house.x { <Kasbah house={house}/> }
    </g>
    <SolarField/>
  </g>
}

view Sky(minute: Minute) {
  darkness = min(F64(min(minute, night.length - minute)) / twilight_minutes, 1.0)
  progress = F64(minute) / F64(night.length)

  <linearGradient id="twilight" x2="0" y2="1">
    <stop offset="0" stop-color="#3b3577"/>
    <stop offset="0.45" stop-color="#c9626a"/>
    <stop offset="0.8" stop-color="#ffbe6b"/>
  </linearGradient>
  <rect width="1200" height="220" fill="url(#twilight)"/>
  <g opacity={darkness}>
    <rect class="dark-sky" width="1200" height="220"/>
    for i, star in stars key i {
      <circle class="star" cx={star.x} cy={star.y} r={star.radius}/>
    }
  </g>
  <path
    class="moon"
    transform="translate({1140.0 - 1080.0 * progress} {115.0 - 340.0 * progress * (1.0 - progress)})"
    d="M0 -15 A15 15 0 1 0 13 7.5 A13.5 13.5 0 0 1 0 -15"
  />
}

view Kasbah(house: House) {
  height = 16 * house.floors + 8

  <g transform="translate({house.x} {219 - height})">
    <rect width={house.width} height={height}/>
    for bay in 0..house.width / 14 {
      <path d="M{14 * bay} 1 v-5 h4 v4 h6 v-4 h4 v5 Z"/>
      for floor in 0..house.floors {
        <path class="window" d="M{14 * bay + 5} {16 * floor + 15} v-6 l2 -3 2 3 v6 Z"/>
      }
    }
  </g>
}

view SolarField() {
  <g class="solar-field" transform="translate(830 219)">
    <path d="M-11 0 L-6 -140 H6 L11 0 Z M-9 -166 h18 v-7 h-18 Z"/>
    <rect class="receiver" x="-11" y="-166" width="22" height="26" rx="2"/>
    for place in -8..=8 {
      if place == 0 { continue }
      <g transform="translate({26 * place} -11)">
        <rect x="-1" width="2" height="11"/>
        <rect
          class="mirror"
          x="-9"
          y="-1"
          width="18"
          height="2.5"
          transform="rotate({-5 * place})"
        />
      </g>
    }
  </g>
}
