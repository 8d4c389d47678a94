// Turns what the processes want into whole units, and moves those. Water changes form only here,
// and nothing that's claimed here depends on the formulas that made the wishes.

import ./water { Account, ByProcess, Form, Process, Water, max_water }

pub spec fn taken_from(form: Form, account: Account) -> Int {
  Process.all.sum(process => if process.source == form { Int(account.get(process)) } else { 0 })
}

pub spec fn brought_to(form: Form, account: Account) -> Int {
  Process.all.sum(process => if process.target == form { Int(account.get(process)) } else { 0 })
}

// No form gave more than it had, and each changed by just what the account says.
pub spec fn is_explained(before: Water, account: Account, after: Water) -> Bool {
  every form: Form {
    taken_from(form, account) <= before.amount(form)
      and after.amount(form)
        == before.amount(form) - taken_from(form, account) + brought_to(form, account)
  }
}

// The droplets that stay, by this account.
pub spec fn droplets_left_by(account: Account, before: Water) -> Int {
  Int(before.droplets) - account.droplet_evaporation - account.droplet_freezing - account.riming
}

// A process gets no more than it wants, but for rounding.
pub spec fn is_at_most(units: u32, wanted: F32) -> Bool {
  opaque
  F64(units) <= F64(wanted) * 1.000_000_2 + 0.6
}

// Returns the factor by which competing processes are all scaled back, or 1 if there's enough.
pub inline fn scale_to_fit(demand: F32, available: F32) -> F32 {
  claim if available >= 0.0 { 0.0 <= result <= 1.0 }

  if demand > available { available / demand } else { 1.0 }
}

// One form's water, while the processes that compete for it are served.
type Supply { left: u32, scale: F32 }

inline fn Supply.new(amount: u32, demand: F32) -> Supply {
  require amount <= max_water
  claim 0.0 <= result.scale <= 1.0

  Supply { left: amount, scale: scale_to_fit(demand, F32(amount)) }
}

// Rounding may ask for slightly more than is left, and the last process then goes short.
inline fn Supply.grant(edit self, wanted: F32) -> u32 {
  claim if wanted == 0.0 and (old @scale).is_finite() { result == 0 }
  claim if 0.0 <= old @scale <= 1.0 and 0.0 <= wanted <= 1e10 { is_at_most(result, wanted) }

  granted = min(u32(wanted.mul_add(@scale, 0.5).to_int_clamped(0, 1 << 30)), @left)
  @left -= granted
  granted
}

// Serves a process that had no part in the demand, from what the others have left.
inline fn Supply.grant_unscaled(edit self, wanted: F32) -> u32 {
  @scale = 1.0
  @grant(wanted)
}

// Returns the droplets that `transfer` leaves for rain, whatever `rain_formation` wants.
pub inline fn staying_droplets(water: Water, wanted: ByProcess<F32>) -> u32 {
  require water.total() <= max_water

  moved = transfer(water, ByProcess { ..wanted, rain_formation: 0.0 }).1
  water.droplets - moved.droplet_evaporation - moved.droplet_freezing - moved.riming
}

// Every process draws on the water that the cell began with, so none feeds another within a step.
// Rain doesn't compete for droplets, and only gets those that the other processes leave.
pub inline fn transfer(water: Water, wanted: ByProcess<F32>) -> (Water, Account) {
  require water.total() <= max_water
  claim never panics
  claim result.0.total() == water.total()
  claim is_explained(water, result.1, result.0)
  claim every process: Process {
    if wanted.get(process) == 0.0 { result.1.get(process) == 0 }
  }

  claim every process: Process {
    if 0.0 <= wanted.get(process) <= 1e10 { is_at_most(result.1.get(process), wanted.get(process)) }
  }

  var vapor = Supply(
    water.vapor,
    wanted.condensation + wanted.ice_nucleation + wanted.ice_deposition + wanted.snow_deposition,
  )
  var droplets =
    Supply(water.droplets, wanted.droplet_evaporation + wanted.droplet_freezing + wanted.riming)
  var ice = Supply(water.ice, wanted.ice_sublimation + wanted.ice_melting + wanted.snow_formation)
  var rain = Supply(water.rain, wanted.rain_evaporation + wanted.rain_freezing)
  var snow = Supply(water.snow, wanted.snow_sublimation + wanted.snow_melting)

  // The process that releases the least heat comes last, so going short matters least.
  moved = Account {
    snow_deposition: vapor.grant(wanted.snow_deposition),
    ice_deposition: vapor.grant(wanted.ice_deposition),
    ice_nucleation: vapor.grant(wanted.ice_nucleation),
    condensation: vapor.grant(wanted.condensation),
    droplet_evaporation: droplets.grant(wanted.droplet_evaporation),
    droplet_freezing: droplets.grant(wanted.droplet_freezing),
    riming: droplets.grant(wanted.riming),
    rain_formation: droplets.grant_unscaled(wanted.rain_formation),
    ice_sublimation: ice.grant(wanted.ice_sublimation),
    ice_melting: ice.grant(wanted.ice_melting),
    snow_formation: ice.grant(wanted.snow_formation),
    rain_evaporation: rain.grant(wanted.rain_evaporation),
    rain_freezing: rain.grant(wanted.rain_freezing),
    snow_sublimation: snow.grant(wanted.snow_sublimation),
    snow_melting: snow.grant(wanted.snow_melting),
  }

  evaporated = moved.droplet_evaporation + moved.rain_evaporation
  sublimated = moved.ice_sublimation + moved.snow_sublimation
  after = Water {
    vapor: vapor.left + evaporated + sublimated,
    droplets: droplets.left + moved.condensation + moved.ice_melting,
    ice: ice.left + moved.ice_nucleation + moved.ice_deposition + moved.droplet_freezing,
    rain: rain.left + moved.rain_formation + moved.snow_melting,
    snow: snow.left
      + moved.snow_deposition
      + moved.riming
      + moved.snow_formation
      + moved.rain_freezing,
  }

  (after, moved)
}
