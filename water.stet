// The five forms of water, and the processes that move water from one to another.
//
// One unit is a microgram of water in a kilogram of moist air.

pub const gram_per_kg = 1_000_000

// A kilogram of moist air can't hold more than a kilogram of water.
pub const max_water = 1000 * gram_per_kg

pub type Form = vapor | droplets | ice | rain | snow

pub data Water { vapor: u32 = 0, droplets: u32 = 0, ice: u32 = 0, rain: u32 = 0, snow: u32 = 0 }

pub fn Water.amount(self, form: Form) -> u32 {
  match form {
    :vapor => @vapor
    :droplets => @droplets
    :ice => @ice
    :rain => @rain
    :snow => @snow
  }
}

pub fn Water.total(self) -> Int { Int(@vapor) + @droplets + @ice + @rain + @snow }

// Says whether the total is at most `max_water`, without the 64-bit lanes that `total` needs.
internal inline fn Water.fits(self) -> Bool {
  claim result == (@total() <= max_water)

  cloud = capped(@vapor) + capped(@droplets) + capped(@ice)
  capped(cloud) + capped(@rain) + capped(@snow) <= max_water
}

inline fn capped(units: u32) -> u32 { min(units, max_water + 1) }

pub table Process     | source: Form | target: Form {
  condensation        | :vapor       | :droplets
  ice_nucleation      | :vapor       | :ice
  ice_deposition      | :vapor       | :ice
  snow_deposition     | :vapor       | :snow
  droplet_evaporation | :droplets    | :vapor
  droplet_freezing    | :droplets    | :ice
  riming              | :droplets    | :snow
  rain_formation      | :droplets    | :rain
  ice_sublimation     | :ice         | :vapor
  ice_melting         | :ice         | :droplets
  snow_formation      | :ice         | :snow
  rain_evaporation    | :rain        | :vapor
  rain_freezing       | :rain        | :snow
  snow_sublimation    | :snow        | :vapor
  snow_melting        | :snow        | :rain
}

pub const process_count = Process.all.size

// A value for each process.
pub data ByProcess<T> {
  condensation: T,
  ice_nucleation: T,
  ice_deposition: T,
  snow_deposition: T,
  droplet_evaporation: T,
  droplet_freezing: T,
  riming: T,
  rain_formation: T,
  ice_sublimation: T,
  ice_melting: T,
  snow_formation: T,
  rain_evaporation: T,
  rain_freezing: T,
  snow_sublimation: T,
  snow_melting: T,
}

pub inline fn ByProcess.by(value_of: fn(Process) -> T) -> ByProcess<T> {
  ByProcess {
    condensation: value_of(:condensation),
    ice_nucleation: value_of(:ice_nucleation),
    ice_deposition: value_of(:ice_deposition),
    snow_deposition: value_of(:snow_deposition),
    droplet_evaporation: value_of(:droplet_evaporation),
    droplet_freezing: value_of(:droplet_freezing),
    riming: value_of(:riming),
    rain_formation: value_of(:rain_formation),
    ice_sublimation: value_of(:ice_sublimation),
    ice_melting: value_of(:ice_melting),
    snow_formation: value_of(:snow_formation),
    rain_evaporation: value_of(:rain_evaporation),
    rain_freezing: value_of(:rain_freezing),
    snow_sublimation: value_of(:snow_sublimation),
    snow_melting: value_of(:snow_melting),
  }
}

pub inline fn ByProcess.get<T: Plain>(self, process: Process) -> T {
  match process {
    :condensation => @condensation
    :ice_nucleation => @ice_nucleation
    :ice_deposition => @ice_deposition
    :snow_deposition => @snow_deposition
    :droplet_evaporation => @droplet_evaporation
    :droplet_freezing => @droplet_freezing
    :riming => @riming
    :rain_formation => @rain_formation
    :ice_sublimation => @ice_sublimation
    :ice_melting => @ice_melting
    :snow_formation => @snow_formation
    :rain_evaporation => @rain_evaporation
    :rain_freezing => @rain_freezing
    :snow_sublimation => @snow_sublimation
    :snow_melting => @snow_melting
  }
}

// The units of water that each process moved in one cell.
pub type Account = ByProcess<u32>
