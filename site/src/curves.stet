// The lines of the graph, which go inside an <svg> that's 100 units each way.
import ./axis { Axis, x_of }
import ./design { Design }
import ./heat { Corner, reheat_corners, salt_at, water_at, water_corners }
import ./least_flow { with_least_flow }
import ./pinch { pinch_corner }
import ./verdict { is_pinch_too_narrow }

pub view Curves(design: Design, axis: Axis) {
  corner = pinch_corner(design)

  <g class.too-narrow={is_pinch_too_narrow(design)}>
    <g class="bands">
      <polygon class="keep-out" points={band_points(design, axis, water_corners)}/>
      if design.reheat is not none {
        <polygon class="keep-out" points={band_points(design, axis, reheat_corners)}/>
      }
    </g>
    if with_least_flow(design) is some(best) {
      <polyline class="least-flow" points={salt_points(best, axis)}/>
    }
    <polyline class="water" points={water_points(design, axis, water_corners).join(" ")}/>
    if design.reheat is not none {
      <polyline class="reheat" points={water_points(design, axis, reheat_corners).join(" ")}/>
    }
    <polyline class="salt" points={salt_points(design, axis)}/>
    <line
      class="pinch"
      x1={x_of(design, corner)}
      x2={x_of(design, corner)}
      y1={axis.y(salt_at(design, corner).to_float())}
      y2={axis.y(F64(water_at(design, corner)))}
    />
  </g>
}

pub fn salt_points(design: Design, axis: Axis) -> Text {
  "{point(0.0, axis.y(F64(design.salt_out)))} {point(100.0, axis.y(F64(design.salt_in)))}"
}

fn band_points(design: Design, axis: Axis, corners: [Corner]) -> Text {
  limit = water_points(design, axis, corners, raised_by: F64(design.minimum_pinch))
  (water_points(design, axis, corners) + limit.reversed()).join(" ")
}

fn water_points(design: Design, axis: Axis, corners: [Corner], raised_by: F64 = 0.0) -> List<Text> {
  corners.map(
    corner => point(x_of(design, corner), axis.y(F64(water_at(design, corner)) + raised_by))
  )
}

fn point(x: F64, y: F64) -> Text { "{x.to_fixed(3)},{y.to_fixed(3)}" }
