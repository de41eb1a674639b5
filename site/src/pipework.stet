// The tanks, exchangers and pipes. As on the graph, the cold end is on the left.
import ./design { Design }
import ./heat { Branch, Corner, Exchanger, branch_flow, salt_at, water_at, water_corners }
import ./night { Minute }
import ./pinch { pinch, pinch_corner }
import ./shares { branch_megawatts, megawatts, percent }
import ./verdict { is_pinch_too_narrow }
import ./wording

const cold_end_x = 270
const corner_spacing = 220
const tank_height = 84.0

// With reheat, the rest of the plant moves down, to make room for the reheater above it.
fn drop_for(design: Design) -> Int {
  if design.reheat is none { 0 } else { 92 }
}

pub fn picture_height(design: Design) -> Int {
  if design.reheat is none { 430 } else { 540 }
}

pub view Pipework(design: Design, minute: Minute) {
  left = night.salt_left(design, minute)

  <g
    class="pipework"
    class.running={night.is_running(design, minute)}
    transform="translate(0 {drop_for(design)})"
  >
    if design.reheat is none {
      <Pipe path="M1030 300 H170" fluid="salt"/>
    } else {
      <BranchPipes design={design}/>
    }
    <Pipe
      path="M195 402 Q215 402 215 382 V376 Q215 356 235 356 H965 Q985 356 985 376 V382 Q985 402 1005 402"
      fluid="water"
    />
    <text class="water" x="110" y="407">"Water, {design.steam_flow} kg/s →"</text>
    <text class="water" x="1095" y="407">"→ Steam to the turbine"</text>
    <Tank title="Cold tank" x={40} tonnes={design.hot_tank - left} full={design.hot_tank}/>
    <Tank title="Hot tank" x={1030} tonnes={left} full={design.hot_tank}/>
    for exchanger in Exchanger.all {
      if exchanger == :both_branches and design.reheat is not none {
        <Branches design={design}/>
      } else {
        <Vessel design={design} exchanger={exchanger}/>
      }
    }
    for corner in water_corners { <Readings design={design} corner={corner}/> }
  </g>
}

fn x_at(corner: Corner) -> Int { cold_end_x + corner_spacing * Int(corner) }

view Pipe(path: Literal, fluid: Literal, is_idle: Bool = false) {
  <path class="pipe {fluid}" d={path}/>
  <path class="stream {fluid}" class.idle={is_idle} d={path}/>
}

view Tank(title: Str, x: Int, tonnes: Int, full: Int) {
  depth = if full == 0 { 0.0 } else { tank_height * F64(tonnes) / F64(full) }

  <g class="tank" transform="translate({x} 240)">
    <path class="casing" d="M0 4 Q65 -20 130 4 V98 H0 Z"/>
    <rect class="level" x="5" y={93.0 - depth} width="120" height={depth} rx="2"/>
    <text x="65" y="120">"{title}, {tonnes.with_commas()} t"</text>
  </g>
}

view Vessel(design: Design, exchanger: Exchanger) {
  <g
    class="vessel tone-{exchanger.name}"
    transform="translate({x_at(exchanger.inlet) + corner_spacing / 2} 0)"
  >
    <rect class="casing" x="-56" y="276" width="112" height="104" rx="22"/>
    <text y="305">{wording.share_title(design, exchanger)}</text>
    <text class="share" y="336">"{percent(design, exchanger)}%"</text>
    <text y="360">"{megawatts(design, exchanger)} MW"</text>
  </g>
}

view Readings(design: Design, corner: Corner) {
  <g class="readings" transform="translate({x_at(corner)} 0)">
    <text class="salt" y="286">"{salt_at(design, corner).rounded_down()} °C"</text>
    <text class="water" y="381">"{water_at(design, corner)} °C"</text>
    <Gap design={design} corner={corner} y={333}/>
  </g>
}

view Gap(design: Design, corner: Corner, y: Int) {
  if corner == pinch_corner(design) {
    <text class="gap" class.too-narrow={is_pinch_too_narrow(design)} y={y}>
      "Pinch {pinch(design)} K"
    </text>
  }
}

view BranchPipes(design: Design) {
  <Pipe path="M1030 300 H990 M750 300 H170" fluid="salt"/>
  <Pipe path="M990 300 H750" fluid="salt" is_idle={branch_flow(design, :superheater) == 0}/>
  <Pipe
    path="M990 300 V262 Q990 242 970 242 H762 Q750 242 750 254 V300"
    fluid="salt"
    is_idle={branch_flow(design, :reheater) == 0}
  />
  <Pipe path="M655 186 H985" fluid="reheat"/>
}

// The superheater and the reheater, over the share that they make together.
view Branches(design: Design) {
  middle = x_at(:boiling_ends) + corner_spacing / 2

  <g class="vessel" transform="translate({middle - 30} 0)">
    <text y="414">
      "{wording.share_title(design, :both_branches)} "
      <tspan class="share">"{percent(design, :both_branches)}%"</tspan>
      " {megawatts(design, :both_branches)} MW"
    </text>
  </g>
  for branch in Branch.all {
    <g
      class="branch tone-{branch.name}"
      transform="translate({middle} {if branch == :reheater { -114 } else { 0 }})"
    >
      <rect class="casing" x="-56" y="276" width="112" height="104" rx="22"/>
      <text y="305">{branch.title}</text>
      <text class="heat" y="334">"{branch_megawatts(design, branch)} MW"</text>
      <text class="salt" y="358">"Salt {branch_flow(design, branch)} kg/s"</text>
    </g>
  }
  <text class="reheat" x="570" y="191">"From the turbine →"</text>
  <text class="reheat" x="1075" y="191">"→ Back to the turbine"</text>
  for (corner, below) in [
    (Corner.reheater_inlet, Corner.boiling_ends),
    (Corner.reheater_outlet, Corner.hot_end),
  ]
      key corner {
    <g class="reheat-readings" transform="translate({x_at(below)} 0)">
      <text class="reheat" y="172">"{water_at(design, corner)} °C"</text>
      <Gap design={design} corner={corner} y={219}/>
    </g>
  }
}
