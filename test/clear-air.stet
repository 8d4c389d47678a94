// Checks that no cell which is skipped as surely unsaturated could condense anything. It tries
// every temperature that's accepted, with the most vapor that might pass.

import parallel
import ../cell { Cell, max_temperature, min_temperature }
import ../saturation { is_surely_unsaturated, over_liquid, spare_vapor }
import ../water { Water, max_water }

fn main() {
  (first, last) = (Int(min_temperature.bits()), Int(max_temperature.bits()))
  wrong = parallel.fold(
    last - first + 1,
    64,
    0,
    (edit count, i) => { count += Int(is_wrong_at(F32.from_bits(u32(first + i)))) },
    (edit count, take more) => { count += more },
  )

  if wrong > 0 { panic("the quick test is wrong at {wrong} temperatures") }
}

fn is_wrong_at(temperature: F32) -> Bool {
  [F32(1.0), 700.0, 120_000.0].any(pressure => {
    var passes = 0, too_much = max_water + 1
    while too_much - passes > 1 {
      vapor = (passes + too_much) / 2
      is_passed = is_surely_unsaturated(air(temperature, pressure, vapor))
      (passes, too_much) = if is_passed { (vapor, too_much) } else { (passes, vapor) }
    }

    saturation = over_liquid.saturation(temperature)
    spare_vapor(air(temperature, pressure, passes), over_liquid, saturation) > 0.0
  })
}

fn air(temperature: F32, pressure: F32, vapor: Int) -> Cell {
  Cell { temperature, pressure, water: Water { vapor: u32(vapor) } }
}
