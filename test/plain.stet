// The plain version: one cell's step in 64-bit floats, written from the formulas in README.md. It
// uses the package's types, and none of its arithmetic.

import cloudstep { Cell, Form, Grade, Process, Settings }

// How far the package's temperatures may be from these, in kelvins.
pub const tolerance = 0.001

// The temperature, and the units that each process moved, which aren't rounded.
pub data Answer { temperature: F64, moved: List<F64> }

// A model's 0 °C and -40 °C are the nearest 32-bit floats, since that's how it holds temperatures.
const zero_celsius = F64(F32(273.15))
const minus_forty = F64(F32(233.15))

// Factors on the three numbers whose rounding a subtraction can magnify: each saturation point,
// and the distance to 0 °C that limits freezing and melting.
pub data Nudge { liquid: F64 = 1.0, ice: F64 = 1.0, room: F64 = 1.0 }

pub fn step(cell: Cell, time: Duration, settings: Settings, nudge: Nudge = Nudge {}) -> Answer {
  t = F64(cell.temperature) - zero_celsius
  (liquid, ice) = (over_liquid(cell, nudge), over_ice(cell, nudge))
  w = wet_bulb(cell, nudge)
  warmth = if settings.melt_by_wet_bulb { max(w, 0.0) } else { t }
  var moved = Process.all.map(process => {
    k = k_of(process, time, settings)
    var wish = wanted(process, k, cell, settings, liquid, ice, warmth)
    if process == :droplet_freezing { wish = max(wish, seed(cell, time, settings)) }
    if is_held_back(process, cell, settings) { wish = 0.0 }
    if process.source == :vapor { wish } else { min(wish, held(cell, process.source)) }
  })

  if settings.melt_by_wet_bulb {
    share(edit moved, [:ice_melting, :snow_melting], max(w, 0.0) / -heat(:ice_melting))
  }

  share(edit moved, [:ice_deposition, :snow_deposition], max(ice, 0.0))
  share(edit moved, [:ice_sublimation, :snow_sublimation], max(-ice, 0.0))

  settling = Process.all.filter(p => p.source == :vapor)
  evaporating = Process.all.filter(p => p.target == :vapor)
  share(edit moved, settling, max(max(liquid, ice), 0.0))
  share(edit moved, evaporating, max(max(-liquid, -ice), 0.0))

  if t <= 0.0 {
    room = max(-t * nudge.room - warming(moved, settling) - 0.001, 0.0)
    share(edit moved, [:droplet_freezing, :rain_freezing, :riming], room / heat(:riming))
  } else {
    room = max(t * nudge.room + warming(moved, evaporating) - 0.001, 0.0)
    share(edit moved, [:ice_melting, :snow_melting], room / -heat(:ice_melting))
  }

  for form in Form.all {
    share(edit moved, Process.all.filter(p => p.source == form), held(cell, form))
  }

  moved[Int(Process.rain_formation)] = rain_formed(cell, time, settings, p => moved[Int(p)].round())
  Answer { temperature: F64(cell.temperature) + warming(moved, Process.all), moved }
}

// Returns the units that turn to rain, given the whole units that each other process moves.
pub fn rain_formed(
  cell: Cell,
  time: Duration,
  settings: Settings,
  units_of: fn(Process) -> F64,
) -> F64 {
  if F64(cell.temperature) <= minus_forty { return 0.0 }

  gone = units_of(:droplet_evaporation) + units_of(:droplet_freezing) + units_of(:riming)
  staying = max(held(cell, :droplets) - gone, 0.0)
  crowded = max(staying - F64(settings.rain_threshold), 0.0)
  is_trace = cell.water.rain < settings.seed_rain
  collected = if is_trace { 0.0 } else { 5.0 * held(cell, :rain) / 1e6 * staying }
  min(k_of(:rain_formation, time, settings) * (crowded + collected), staying)
}

fn k_of(process: Process, time: Duration, settings: Settings) -> F64 {
  min(settings.rates.get(process) * time.float_seconds(), 1e100)
}

fn wanted(
  process: Process,
  k: F64,
  cell: Cell,
  settings: Settings,
  liquid_excess: F64,
  ice_excess: F64,
  warmth: F64,
) -> F64 {
  temperature = F64(cell.temperature)
  t = temperature - zero_celsius
  (droplets, ice) = (held(cell, :droplets), held(cell, :ice))
  (rain, snow) = (held(cell, :rain), held(cell, :snow))
  (factor, whole) = match process {
    :condensation => (if temperature > minus_forty { k } else { 0.0 }, liquid_excess)
    :ice_nucleation => (if temperature <= minus_forty { k } else { 0.0 }, liquid_excess)
    :ice_deposition => (k * ice / 1e6, ice_excess)
    :snow_deposition => (k * snow / 1e6, ice_excess)
    :droplet_evaporation => (k, -liquid_excess)
    :rain_evaporation => (k * rain / 1e6, -liquid_excess)
    :ice_sublimation => (k * ice / 1e6, -ice_excess)
    :snow_sublimation => (k * snow / 1e6, -ice_excess)
    :droplet_freezing if t <= 0.0 => (k * (0.66 * min(-t, 50.0)).exp(), droplets)
    :rain_freezing if t <= 0.0 => (k * (0.66 * min(-t, 50.0)).exp(), rain)
    :riming if t <= 0.0 => (k * snow / 1e6, droplets)
    :ice_melting if t > 0.0 => (k * warmth, ice)
    :snow_melting if t > 0.0 => (k * warmth, snow)
    :snow_formation => (k, ice - F64(settings.snow_threshold))
    else => (0.0, 0.0)
  }

  min(factor, 1.0) * max(whole, 0.0)
}

fn seed(cell: Cell, time: Duration, settings: Settings) -> F64 {
  if time == 0s or settings.rates.droplet_freezing == 0.0 { return 0.0 }
  F64(settings.seed_ice) - held(cell, :ice)
}

fn is_held_back(process: Process, cell: Cell, settings: Settings) -> Bool {
  cell.temperature > settings.ice_onset and match process {
    :droplet_freezing => true
    :ice_deposition => cell.water.ice < settings.seed_ice
    :snow_deposition | :riming => cell.water.snow < settings.seed_ice
    else => false
  }
}

// The wet-bulb temperature, in °C.
pub fn wet_bulb(cell: Cell, nudge: Nudge = Nudge {}) -> F64 {
  t = F64(cell.temperature) - zero_celsius
  t * nudge.room + over_liquid(cell, nudge) * heat(:condensation)
}

// Each of these returns the excess of vapor, or the deficit as a negative number.
fn over_liquid(cell: Cell, nudge: Nudge) -> F64 {
  excess(cell, 17.62, 243.12, heat(:condensation), nudge.liquid)
}

fn over_ice(cell: Cell, nudge: Nudge) -> F64 {
  if F64(cell.temperature) > zero_celsius { return min(over_liquid(cell, nudge), 0.0) }
  excess(cell, 22.46, 272.62, heat(:ice_deposition), nudge.ice)
}

fn excess(cell: Cell, a: F64, b: F64, kelvins_per_unit: F64, nudge: F64) -> F64 {
  t = F64(cell.temperature) - zero_celsius
  p = F64(cell.pressure)
  e = min(611.2 * (a * t / (b + t)).exp(), p)
  qs = nudge * 1e9 * 0.622 * e / (p - 0.378 * e)
  slope = a * b / (b + t).powi(2) * p / (p - 0.378 * e)
  q = held(cell, :vapor)
  (q - qs) / (1.0 + kelvins_per_unit * max(q, qs) * slope)
}

fn share(edit moved: [F64], rivals: [Process], available: F64) {
  demand = rivals.sum(p => moved[Int(p)])
  if demand > available {
    for p in rivals { moved[Int(p)] *= available / demand }
  }
}

fn held(cell: Cell, form: Form) -> F64 { F64(cell.water.amount(form)) }

fn warming(moved: [F64], processes: [Process]) -> F64 {
  processes.sum(p => moved[Int(p)] * heat(p))
}

// Returns the kelvins by which moving one unit warms the air.
fn heat(process: Process) -> F64 {
  (joules_per_kg(process.source) - joules_per_kg(process.target)) * 1e-9 / 1005.0
}

fn joules_per_kg(form: Form) -> F64 {
  match form {
    :vapor => 2.501e6
    :droplets | :rain => 0.0
    :ice | :snow => -0.3337e6
  }
}

pub fn has_freezing_rain(cell: Cell, settings: Settings) -> Bool {
  F64(cell.temperature) <= zero_celsius and cell.water.rain > settings.moderate_rain
}

pub fn is_icing_likely(cell: Cell, settings: Settings) -> Bool {
  liquid = Int(cell.water.droplets) + cell.water.rain
  (F64(cell.temperature) <= zero_celsius and liquid > settings.icing_threshold)
    or has_freezing_rain(cell, settings)
}

pub fn liquid_content(cell: Cell) -> F64 {
  (held(cell, :droplets) + held(cell, :rain)) * F64(cell.pressure)
    / (287.05 * F64(cell.temperature))
}

// A content within one part in a million of a setting may count as over it or not.
pub fn allows_grade(cell: Cell, grade: Grade, settings: Settings) -> Bool {
  [1.0 - 1e-6, 1.0, 1.0 + 1e-6].any(nudge => grade == nudged_grade(cell, settings, nudge))
}

fn nudged_grade(cell: Cell, settings: Settings, nudge: F64) -> Grade {
  if not is_icing_likely(cell, settings) { return :no_icing }

  content = liquid_content(cell)
  if content > F64(settings.severe_liquid) * nudge or cell.water.rain > settings.severe_rain {
    :severe
  } else if content > F64(settings.moderate_liquid) * nudge or has_freezing_rain(cell, settings) {
    :moderate
  } else {
    :light
  }
}
