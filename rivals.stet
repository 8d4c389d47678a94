// The rivals are the processes that compete for the water that a cell starts a step with. That's
// all of them but rain formation, which comes afterward and takes from the droplets that stay.

import ./water { Process }

pub table Rival       | process: Process {
  condensation        | :condensation
  ice_nucleation      | :ice_nucleation
  ice_deposition      | :ice_deposition
  snow_deposition     | :snow_deposition
  droplet_evaporation | :droplet_evaporation
  droplet_freezing    | :droplet_freezing
  riming              | :riming
  ice_sublimation     | :ice_sublimation
  ice_melting         | :ice_melting
  snow_formation      | :snow_formation
  rain_evaporation    | :rain_evaporation
  rain_freezing       | :rain_freezing
  snow_sublimation    | :snow_sublimation
  snow_melting        | :snow_melting
}

pub const rival_count = Rival.all.size

// The units that each rival wants to move.
pub data Wishes {
  condensation: F32,
  ice_nucleation: F32,
  ice_deposition: F32,
  snow_deposition: F32,
  droplet_evaporation: F32,
  droplet_freezing: F32,
  riming: F32,
  ice_sublimation: F32,
  ice_melting: F32,
  snow_formation: F32,
  rain_evaporation: F32,
  rain_freezing: F32,
  snow_sublimation: F32,
  snow_melting: F32,
}

pub inline fn Wishes.by(wish_of: fn(Rival) -> F32) -> Wishes {
  Wishes {
    condensation: wish_of(:condensation),
    ice_nucleation: wish_of(:ice_nucleation),
    ice_deposition: wish_of(:ice_deposition),
    snow_deposition: wish_of(:snow_deposition),
    droplet_evaporation: wish_of(:droplet_evaporation),
    droplet_freezing: wish_of(:droplet_freezing),
    riming: wish_of(:riming),
    ice_sublimation: wish_of(:ice_sublimation),
    ice_melting: wish_of(:ice_melting),
    snow_formation: wish_of(:snow_formation),
    rain_evaporation: wish_of(:rain_evaporation),
    rain_freezing: wish_of(:rain_freezing),
    snow_sublimation: wish_of(:snow_sublimation),
    snow_melting: wish_of(:snow_melting),
  }
}

pub inline fn Wishes.get(self, rival: Rival) -> F32 {
  match rival {
    :condensation => @condensation
    :ice_nucleation => @ice_nucleation
    :ice_deposition => @ice_deposition
    :snow_deposition => @snow_deposition
    :droplet_evaporation => @droplet_evaporation
    :droplet_freezing => @droplet_freezing
    :riming => @riming
    :ice_sublimation => @ice_sublimation
    :ice_melting => @ice_melting
    :snow_formation => @snow_formation
    :rain_evaporation => @rain_evaporation
    :rain_freezing => @rain_freezing
    :snow_sublimation => @snow_sublimation
    :snow_melting => @snow_melting
  }
}
