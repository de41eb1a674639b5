// The tanks, exchangers and pipes. As on the graph, the cold end is on the left.
import ./design { Design }
import ./heat { Corner, Exchanger, salt_at, water_at, water_corners }
import ./night { Minute }
import ./pinch { pinch, pinch_corner }
import ./shares { megawatts, percent }
import ./verdict { is_pinch_too_narrow }

const cold_end_x = 270
const corner_spacing = 220
const tank_height = 84.0

pub view Pipework(design: Design, minute: Minute) {
  left = night.salt_left(design, minute)

  <g class="pipework" class.running={night.is_running(design, minute)}>
    <Pipe path="M1030 300 H170" fluid="salt"/>
    <Pipe
      path="M195 402 Q215 402 215 382 V376 Q215 356 235 356 H965 Q985 356 985 376 V382 Q985 402 1005 402"
      fluid="water"
    />
    <text class="water" x="110" y="407">"Water, {design.steam_flow} kg/s →"</text>
    <text class="water" x="1095" y="407">"→ Steam to the turbine"</text>
    <Tank title="Cold tank" x={40} tonnes={design.hot_tank - left} full={design.hot_tank}/>
    <Tank title="Hot tank" x={1030} tonnes={left} full={design.hot_tank}/>
    for exchanger in Exchanger.all { <Vessel design={design} exchanger={exchanger}/> }
    for corner in water_corners { <Readings design={design} corner={corner}/> }
  </g>
}

fn x_at(corner: Corner) -> Int { cold_end_x + corner_spacing * Int(corner) }

view Pipe(path: Literal, fluid: Literal) {
  <path class="pipe {fluid}" d={path}/>
  <path class="stream {fluid}" d={path}/>
}

view Tank(title: Str, x: Int, tonnes: Int, full: Int) {
  depth = if full == 0 { 0.0 } else { tank_height * F64(tonnes) / F64(full) }

  <g class="tank" transform="translate({x} 240)">
    <path class="casing" d="M0 4 Q65 -20 130 4 V98 H0 Z"/>
    <rect class="level" x="5" y={93.0 - depth} width="120" height={depth} rx="2"/>
    <text x="65" y="120">"{title}, {tonnes.with_commas()} t"</text>
  </g>
}

view Vessel(design: Design, exchanger: Exchanger) {
  <g
    class="vessel tone-{exchanger.name}"
    transform="translate({x_at(exchanger.inlet) + corner_spacing / 2} 0)"
  >
    <rect class="casing" x="-56" y="276" width="112" height="104" rx="22"/>
    <text y="305">{exchanger.title}</text>
    <text class="share" y="336">"{percent(design, exchanger)}%"</text>
    <text y="360">"{megawatts(design, exchanger)} MW"</text>
  </g>
}

view Readings(design: Design, corner: Corner) {
  <g class="readings" transform="translate({x_at(corner)} 0)">
    <text class="salt" y="286">"{salt_at(design, corner).rounded_down()} °C"</text>
    <text class="water" y="381">"{water_at(design, corner)} °C"</text>
    if corner == pinch_corner(design) {
      <text class="gap" class.too-narrow={is_pinch_too_narrow(design)} y="333">
        "Pinch {pinch(design)} K"
      </text>
    }
  </g>
}
