// The tanks, exchangers and pipes. As on the graph, the cold end is on the left.
import ./design { Design }
import ./heat {
  Branch, Corner, Exchanger, branch_flow, reheat_corners, salt_at, water_at, water_corners,
}
import ./night { Minute }
import ./pinch { pinch, pinch_corner }
import ./shares { branch_megawatts, megawatts, percent }
import ./verdict { is_pinch_too_narrow }
import ./wording

const plain_height = 430
const tank_height = 84.0
const casing_height = 104

// The reheater, its steam's pipe and its readings are drawn as if on the salt's pipe, and then
// raised to stand just clear of the superheater.
const reheater_rise = casing_height + 10

// Reheat needs room above the plant for the reheater, and below it for the share of both branches.
table Layout | room_above: Int | room_below: Int {
  plain      | 0               | 0
  reheated   | 92              | 18
}

fn layout_of(design: Design) -> Layout {
  if design.reheat is none { :plain } else { :reheated }
}

pub fn picture_height(design: Design) -> Int {
  layout = layout_of(design)
  layout.room_above + plain_height + layout.room_below
}

table x_at(corner: Corner) -> Int {
  :cold_end                        => 270
  :boiling_starts                  => 490
  :boiling_ends or :reheater_inlet => 710
  :hot_end or :reheater_outlet     => 930
}

fn middle_of(exchanger: Exchanger) -> Int { (x_at(exchanger.inlet) + x_at(exchanger.outlet)) / 2 }

pub view Pipework(design: Design, minute: Minute) {
  layout = layout_of(design)

  <g
    class="pipework"
    class.running={night.is_running(design, minute)}
    transform="translate(0 {layout.room_above})"
  >
    <Pipe
      path="M195 402 Q215 402 215 382 V376 Q215 356 235 356 H965 Q985 356 985 376 V382 Q985 402 1005 402"
      fluid="water"
    />
    <text class="water" x="110" y="407">"Water, {design.steam_flow} kg/s →"</text>
    <text class="water" x="1095" y="407">"→ Steam to the turbine"</text>

    // The salt's pipes come first, since they run behind the tanks and the vessels.
    match layout {
      :plain => {
        <Pipe path="M1030 300 H170" fluid="salt"/>
        <Tanks design={design} minute={minute}/>
        for exchanger in Exchanger.all { <Vessel design={design} exchanger={exchanger}/> }
      }
      :reheated => {
        <BranchPipes design={design}/>
        <Tanks design={design} minute={minute}/>
        <Vessel design={design} exchanger={:preheater}/>
        <Vessel design={design} exchanger={:boiler}/>
        <Branches design={design}/>
      }
    }
    for corner in water_corners { <Readings design={design} corner={corner}/> }
  </g>
}

view Pipe(path: Literal, fluid: Literal, is_idle: Bool = false) {
  <path class="pipe {fluid}" d={path}/>
  <path class="stream {fluid}" class.idle={is_idle} d={path}/>
}

view Tanks(design: Design, minute: Minute) {
  left = night.salt_left(design, minute)

  <Tank title="Cold tank" x={40} tonnes={design.hot_tank - left} full={design.hot_tank}/>
  <Tank title="Hot tank" x={1030} tonnes={left} full={design.hot_tank}/>
}

view Tank(title: Str, x: Int, tonnes: Int, full: Int) {
  depth = if full == 0 { 0.0 } else { tank_height * F64(tonnes) / F64(full) }

  <g class="tank" transform="translate({x} 240)">
    <path class="casing" d="M0 4 Q65 -20 130 4 V98 H0 Z"/>
    <rect class="level" x="5" y={93.0 - depth} width="120" height={depth} rx="2"/>
    <text x="65" y="120">"{title}, {tonnes.with_commas()} t"</text>
  </g>
}

view Casing(title: Str) {
  <rect class="casing" x="-56" y="276" width="112" height={casing_height} rx="22"/>
  <text y="305">{title}</text>
}

view Vessel(design: Design, exchanger: Exchanger) {
  <g class="vessel tone-{exchanger.name}" transform="translate({middle_of(exchanger)} 0)">
    <Casing title={wording.share_title(design, exchanger)}/>
    <text class="share" y="336">"{percent(design, exchanger)}%"</text>
    <text y="360">"{megawatts(design, exchanger)} MW"</text>
  </g>
}

view Readings(design: Design, corner: Corner) {
  <g class="readings" transform="translate({x_at(corner)} 0)">
    <text class="salt" y="286">"{salt_at(design, corner).rounded_down()} °C"</text>
    <text class="water" y="381">"{water_at(design, corner)} °C"</text>
    <Gap design={design} corner={corner}/>
  </g>
}

view Gap(design: Design, corner: Corner) {
  if corner == pinch_corner(design) {
    <text class="gap" class.too-narrow={is_pinch_too_narrow(design)} y="333">
      "Pinch {pinch(design)} K"
    </text>
  }
}

view BranchPipes(design: Design) {
  <Pipe path="M1030 300 H990 M750 300 H170" fluid="salt"/>
  <Pipe path="M990 300 H750" fluid="salt" is_idle={branch_flow(design, :superheater) == 0}/>
  <Pipe
    path="M990 300 V262 Q990 242 970 242 H762 Q750 242 750 254 V300"
    fluid="salt"
    is_idle={branch_flow(design, :reheater) == 0}
  />
}

// The superheater and the reheater, over the share that they make together.
view Branches(design: Design) {
  // The share's line is wider than a casing, so it moves left to clear the water's pipe.
  clearance = 30

  <g class="vessel" transform="translate({middle_of(:both_branches) - clearance} 0)">
    <text y="414">
      "{wording.share_title(design, :both_branches)} "
      <tspan class="share">"{percent(design, :both_branches)}%"</tspan>
      " {megawatts(design, :both_branches)} MW"
    </text>
  </g>
  <BranchVessel design={design} branch={:superheater}/>
  <g transform="translate(0 {-reheater_rise})">
    <Pipe path="M655 300 H985" fluid="reheat"/>
    <BranchVessel design={design} branch={:reheater}/>
    <text class="reheat" x="570" y="305">"From the turbine →"</text>
    <text class="reheat" x="1075" y="305">"→ Back to the turbine"</text>
    for corner in reheat_corners {
      <g class="reheat-readings" transform="translate({x_at(corner)} 0)">
        <text class="reheat" y="286">"{water_at(design, corner)} °C"</text>
        <Gap design={design} corner={corner}/>
      </g>
    }
  </g>
}

view BranchVessel(design: Design, branch: Branch) {
  <g class="branch tone-{branch.name}" transform="translate({middle_of(:both_branches)} 0)">
    <Casing title={branch.title}/>
    <text class="heat" y="334">"{branch_megawatts(design, branch)} MW"</text>
    <text class="salt" y="358">"Salt {branch_flow(design, branch)} kg/s"</text>
  </g>
}
