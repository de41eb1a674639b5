import ./design { Reheat }
import ./examples { tower }

test "an idle reheater needs a tenth more, unless the superheater is idle too" {
  idle = Design { ..tower, reheat: Reheat { inlet: 560, outlet: 560, part: 90, capacity: 2.25 } }
  (design, salt_in) =
    each((idle, Tenths.units(5751)), (Design { ..idle, steam_out: 324.7 }, Tenths.units(5750)))
  expect coolest_inlet(design) == salt_in
  expect with_least_flow(Design { ..design, salt_in }) is not none
  expect with_least_flow(Design { ..design, salt_in: salt_in - 0.1 }) is none
}
