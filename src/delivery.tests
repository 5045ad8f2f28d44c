import ./gear { Gear }

const berth = Berth { station: :tern, step: 5000, ship_years: 20.0 }

// A tow pulls at 0.6 of light speed, so the ship ages 0.8 years for each on the map.
fn towed_to(customer: Station) -> Flight {
  var trip = Flight.new(berth, Gear {}, customer)
  trip.tow()
  trip
}

fn peaches(due: Reading, shelf_life: ShelfLife) -> Job {
  Job { cargo: "peaches", customer: :whirligig, due, shelf_life, fee: 200 }
}

fn receipt_for(job: Job) -> Receipt {
  judge(job, berth, towed_to(job.customer)) else panic("the tow didn't dock")
}

test "a receipt compares three clocks, each slowed by its own speed" {
  clocks = receipt_for(peaches(9999, 9999)).clocks
  map_time = F64(clocks.map.elapsed())
  expect map_time > 500.0
  expect F64(clocks.ship.elapsed()).is_near(map_time * 0.8, 1.5)
  expect F64(clocks.customer.elapsed()).is_near(map_time * 0.91.sqrt(), 1.5)
}

test "a parcel is good up to the last hundredth of each limit, and each limit has its own clock" {
  clocks = read_clocks(berth, towed_to(:whirligig))
  (due, age) = (clocks.customer.end, clocks.ship.elapsed())
  (lateness, overage, fee) = each((0, 0, 200), (1, 0, 100), (0, 1, 0), (1, 1, 0))
  receipt = receipt_for(peaches(due - lateness, age - overage))
  expect receipt.is_late == (lateness > 0) and receipt.is_spoiled == (overage > 0)
  expect receipt.fee == fee and receipt.tip == 0
}

test "the tip is the share of the shelf life that's left, and a late parcel earns none" {
  age = read_clocks(berth, towed_to(:whirligig)).ship.elapsed()
  receipt = receipt_for(peaches(9999, age * 4))
  expect receipt.tip == 150 and receipt.profit() == 200 + 150 - tow_charge
  expect receipt_for(peaches(0, age * 4)).tip == 0
}

test "there's no receipt before the meeting, or from another station" {
  expect judge(peaches(9999, 9999), berth, Flight.new(berth, Gear {}, :whirligig)) is none
  expect judge(peaches(9999, 9999), berth, towed_to(:kiln)) is none
}

test "the fuel bill is for what was burned" {
  var trip = Flight.new(berth, Gear {}, :whirligig)
  expect fuel_bill(trip) == 0
  while trip.fuel > 0.0 {
    trip.set_throttle(:override)
    trip.advance()
  }

  expect fuel_bill(trip) == 100
}

test "a flight that starts with less than a full tank is billed only for what it burns" {
  (fuel, bill) = each((0.0, 0), (1.5, 30))
  var trip = Flight.with_fuel(berth, Gear {}, :whirligig, fuel)
  expect fuel_bill(trip) == 0
  trip.set_throttle(:override)
  for _ in 0..200 { trip.advance() }
  expect trip.fuel == 0.0 and fuel_bill(trip) == bill
}

test "a round's parcel earns no fee or tip after a tow, though it's on time and fresh" {
  receipt = receipt_for(Job { ..peaches(9999, 9999), pays_if_towed: false })
  expect not receipt.is_late and not receipt.is_spoiled
  expect receipt.fee == 0 and receipt.tip == 0 and receipt.profit() == -100
}
