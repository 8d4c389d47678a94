import ./water { ByProcess }

const no_wishes = Wishes.by(_ => 0.0)

fn no_rain(_staying: u32) -> F32 { 0.0 }

// Gives each process its wish, whatever droplets stay.
fn transfer_by(water: Water, wish_of: pure fn(Process) -> F32) -> (Water, Account) {
  transfer(water, Wishes.by(rival => wish_of(rival.process)), _ => wish_of(:rain_formation))
}

test "every process but rain formation is a rival, under its own name" {
  expect Rival.all.map(rival => rival.process) == Process.all.filter(p => p != :rain_formation)
  expect Rival.all.all(rival => rival.name == rival.process.name)
}

test "a process that's alone moves what it wants from its source to its target" {
  process = each(Process.all)
  before = Water { vapor: 100, droplets: 100, ice: 100, rain: 100, snow: 100 }
  (after, account) = transfer_by(before, p => if p == process { 6.7 } else { 0.0 })
  expect after.amount(process.source) == 93 and after.amount(process.target) == 107
  expect account == Account.by(p => if p == process { 7 } else { 0 })
}

test "processes that want too much are scaled back alike" {
  wanted = Wishes {
    ..no_wishes,
    droplet_evaporation: 1000.0,
    riming: 600.0,
    droplet_freezing: 400.0,
  }

  (after, _) = transfer(Water { droplets: 1000 }, wanted, no_rain)
  expect after == Water { vapor: 500, snow: 300, ice: 200 }
}

test "rain only gets the droplets that the other processes leave" {
  (riming, after) = each(
    (F32(100.0), Water { droplets: 500, snow: 100, rain: 400 }),
    (F32(900.0), Water { snow: 900, rain: 100 }),
    (F32(2000.0), Water { snow: 1000 }),
  )
  (before, wanted) = (Water { droplets: 1000 }, Wishes { ..no_wishes, riming })
  expect transfer(before, wanted, _ => 400.0).0 == after
  expect transfer(before, wanted, staying => F32(staying) / 2.0).0.rain
    == (after.droplets + after.rain) / 2
}

test "a single unit isn't given out twice" {
  wanted = Wishes { ..no_wishes, rain_evaporation: 1.0, rain_freezing: 1.0 }
  expect transfer(Water { rain: 1 }, wanted, no_rain).0 == Water { vapor: 1 }
}

test "water that arrives in a step doesn't leave in the same step" {
  wanted = Wishes { ..no_wishes, condensation: 50.0, droplet_freezing: 50.0 }
  expect transfer(Water { vapor: 80 }, wanted, no_rain).0 == Water { vapor: 30, droplets: 50 }
}

test "each process gets its fair share" (amounts: [u16; 5], wishes: ByProcess<u16>) {
  [vapor, droplets, ice, rain, snow] = amounts
  before = Water { vapor, droplets, ice, rain, snow }
  (_, account) = transfer_by(before, p => F32(wishes.get(p)))
  sharing = Process.all.filter(p => p != :rain_formation)
  for process in sharing {
    demand = sharing.filter(p => p.source == process.source).sum(p => Int(wishes.get(p)))
    scale = min(F64(before.amount(process.source)) / F64(max(demand, 1)), 1.0)
    expect F64(account.get(process)).is_near(F64(wishes.get(process)) * scale, 2.0)
  }

  staying = Int(droplets) - account.droplet_evaporation - account.droplet_freezing - account.riming
  expect account.rain_formation == min(Int(wishes.rain_formation), staying)
}
