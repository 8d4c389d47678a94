// Turns what the processes want into whole units, and moves those. Water changes form only here,
// and nothing that's claimed here depends on the formulas that made the wishes.

import ./rivals { Rival, Wishes }
import ./water { Account, Form, Process, Water, max_water }

pub spec fn taken_from(form: Form, account: Account) -> Int {
  Process.all.sum(process => if process.source == form { Int(account.get(process)) } else { 0 })
}

pub spec fn brought_to(form: Form, account: Account) -> Int {
  Process.all.sum(process => if process.target == form { Int(account.get(process)) } else { 0 })
}

// No form gave more than it had, and each changed by just what the account says.
pub spec fn is_explained(before: Water, account: Account, after: Water) -> Bool {
  every form: Form {
    taken_from(form, account) <= before.amount(form)
      and after.amount(form)
        == before.amount(form) - taken_from(form, account) + brought_to(form, account)
  }
}

// The droplets that stay, by this account.
pub spec fn droplets_left_by(account: Account, before: Water) -> Int {
  Int(before.droplets) - account.droplet_evaporation - account.droplet_freezing - account.riming
}

// A process gets no more than it wants, but for rounding.
pub spec fn is_at_most(units: u32, wanted: F32) -> Bool {
  opaque
  F64(units) <= F64(wanted) * 1.000_000_2 + 0.6
}

// Returns the factor by which competing processes are all scaled back, or 1 if there's enough.
pub inline fn scale_to_fit(demand: F32, available: F32) -> F32 {
  claim if available >= 0.0 { 0.0 <= result <= 1.0 }

  if demand > available { available / demand } else { 1.0 }
}

// One form's water, while the processes that compete for it are served.
type Supply { left: u32, scale: F32 }

inline fn Supply.new(amount: u32, demand: F32) -> Supply {
  require amount <= max_water
  claim 0.0 <= result.scale <= 1.0

  Supply { left: amount, scale: scale_to_fit(demand, F32(amount)) }
}

// Rounds a share of a wish. That may be slightly more than is left, and the process then goes
// short.
inline fn whole_units(wanted: F32, scale: F32, left: u32) -> u32 {
  claim result <= left
  claim if wanted == 0.0 and scale.is_finite() { result == 0 }
  claim if 0.0 <= scale <= 1.0 and 0.0 <= wanted <= 1e10 { is_at_most(result, wanted) }

  min(u32(wanted.mul_add(scale, 0.5).to_int_clamped(0, 1 << 30)), left)
}

inline fn Supply.grant(edit self, wanted: F32) -> u32 {
  granted = whole_units(wanted, @scale, @left)
  @left -= granted
  granted
}

// Serves the rivals, and then forms as much rain as `rain_from` wants of the droplets that stay.
// All of them draw on the water that the cell began with, so none feeds another within a step.
pub inline fn transfer(
  water: Water,
  wanted: Wishes,
  rain_from: pure fn(u32) -> F32,
) -> (Water, Account) {
  spec rain_wanted = rain_from(u32(droplets_left_by(result.1, water)))
  require water.total() <= max_water
  claim never panics
  claim result.0.total() == water.total()
  claim is_explained(water, result.1, result.0)
  claim every rival: Rival {
    if wanted.get(rival) == 0.0 { result.1.get(rival.process) == 0 }
  }

  claim every rival: Rival {
    if 0.0 <= wanted.get(rival) <= 1e10 {
      is_at_most(result.1.get(rival.process), wanted.get(rival))
    }
  }

  claim if rain_wanted == 0.0 { result.1.rain_formation == 0 }
  claim if 0.0 <= rain_wanted <= 1e10 { is_at_most(result.1.rain_formation, rain_wanted) }

  var vapor = Supply(
    water.vapor,
    wanted.condensation + wanted.ice_nucleation + wanted.ice_deposition + wanted.snow_deposition,
  )
  var droplets =
    Supply(water.droplets, wanted.droplet_evaporation + wanted.droplet_freezing + wanted.riming)
  var ice = Supply(water.ice, wanted.ice_sublimation + wanted.ice_melting + wanted.snow_formation)
  var rain = Supply(water.rain, wanted.rain_evaporation + wanted.rain_freezing)
  var snow = Supply(water.snow, wanted.snow_sublimation + wanted.snow_melting)

  moved = Account {
    // Limit 4. Of a form's rivals, the one that releases the least heat comes last, so going short
    // matters least.
    snow_deposition: vapor.grant(wanted.snow_deposition),
    ice_deposition: vapor.grant(wanted.ice_deposition),
    ice_nucleation: vapor.grant(wanted.ice_nucleation),
    condensation: vapor.grant(wanted.condensation),
    droplet_evaporation: droplets.grant(wanted.droplet_evaporation),
    droplet_freezing: droplets.grant(wanted.droplet_freezing),
    riming: droplets.grant(wanted.riming),
    ice_sublimation: ice.grant(wanted.ice_sublimation),
    ice_melting: ice.grant(wanted.ice_melting),
    snow_formation: ice.grant(wanted.snow_formation),
    rain_evaporation: rain.grant(wanted.rain_evaporation),
    rain_freezing: rain.grant(wanted.rain_freezing),
    snow_sublimation: snow.grant(wanted.snow_sublimation),
    snow_melting: snow.grant(wanted.snow_melting),
    // Rain has no rival for what's left, so its share is the whole of its wish.
    rain_formation: whole_units(rain_from(droplets.left), 1.0, droplets.left),
  }

  evaporated = moved.droplet_evaporation + moved.rain_evaporation
  sublimated = moved.ice_sublimation + moved.snow_sublimation
  after = Water {
    vapor: vapor.left + evaporated + sublimated,
    droplets: droplets.left - moved.rain_formation + moved.condensation + moved.ice_melting,
    ice: ice.left + moved.ice_nucleation + moved.ice_deposition + moved.droplet_freezing,
    rain: rain.left + moved.rain_formation + moved.snow_melting,
    snow: snow.left
      + moved.snow_deposition
      + moved.riming
      + moved.snow_formation
      + moved.rain_freezing,
  }

  (after, moved)
}
