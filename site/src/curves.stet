// The lines of the graph, which go inside an <svg> that's 100 units each way.
import ./axis { Axis, x_of }
import ./design { Design }
import ./heat { salt_at, water_at, water_corners }
import ./least_flow { with_least_flow }
import ./pinch { pinch_corner }
import ./verdict { is_pinch_too_narrow }

pub view Curves(design: Design, axis: Axis) {
  water = water_points(design, axis)
  limit = water_points(design, axis, raised_by: F64(design.minimum_pinch))
  corner = pinch_corner(design)

  <g class.too-narrow={is_pinch_too_narrow(design)}>
    <polygon class="keep-out" points={(water + limit.reversed()).join(" ")}/>
    if with_least_flow(design) is some(best) {
      <polyline class="least-flow" points={salt_points(best, axis)}/>
    }
    <polyline class="water" points={water.join(" ")}/>
    <polyline class="salt" points={salt_points(design, axis)}/>
    <line
      class="pinch"
      x1={x_of(design, corner)}
      x2={x_of(design, corner)}
      y1={axis.y(salt_at(design, corner).to_float())}
      y2={axis.y(F64(water_at(design, corner)))}
    />
  </g>
}

pub fn salt_points(design: Design, axis: Axis) -> Text {
  "{point(0.0, axis.y(F64(design.salt_out)))} {point(100.0, axis.y(F64(design.salt_in)))}"
}

fn water_points(design: Design, axis: Axis, raised_by: F64 = 0.0) -> List<Text> {
  water_corners.map(
    corner => point(x_of(design, corner), axis.y(F64(water_at(design, corner)) + raised_by))
  )
}

fn point(x: F64, y: F64) -> Text { "{x.to_fixed(3)},{y.to_fixed(3)}" }
