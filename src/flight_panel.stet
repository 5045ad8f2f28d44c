// The instruments that the pilot flies by.
import extra/tui { Run, Style }
import ./calendar { years_text }
import ./chart
import ./delivery { Clocks, Job }
import ./flight { Berth, Flight }
import ./mission { Mission }
import ./words { bad, good, key_row, notice, plain, quiet, strong, styled }

const gauge_width = 16

pub fn rows(current: Mission, berth: Berth, shows_estimates: Bool) -> List<List<Run>> {
  clocks = delivery.read_clocks(berth, current.trip)
  [
    ship_row(current.trip),
    parcel_row(current.job, clocks),
    customer_row(current, clocks, shows_estimates),
    key_row([
      ("←→", "turn"),
      ("↑", "thrust"),
      ("space", "coast"),
      ("↓", "brake"),
      ("+-", "time"),
      ("e", "estimate"),
    ]),
  ]
}

fn ship_row(trip: Flight) -> List<Run> {
  [
    styled("Ship".pad_end(13), strong),
    styled(words.speed_text(trip.momentum.speed()).pad_end(7), strong),
    styled(" clock ÷", quiet),
    styled(trip.momentum.gamma().to_fixed(2)),
    styled("  fuel ", quiet),
  ]
    + fuel_gauge(trip)
    + [styled(" "), engine_light(trip)]
}

// The fuel that it would take to stop is drawn apart from what's free to use.
fn fuel_gauge(trip: Flight) -> List<Run> {
  left = gauge_cells(trip.fuel / trip.gear.capacity())
  reserved = min(gauge_cells(trip.momentum.rapidity() / trip.gear.capacity()), left)
  [
    styled("▒".repeat(reserved), notice),
    styled("█".repeat(left - reserved), good),
    styled("·".repeat(gauge_width - left), quiet),
    styled(" {delivery.fuel_bill(trip)} cr"),
  ]
}

fn gauge_cells(share: F64) -> Int {
  (share * F64(gauge_width)).ceil().to_int_clamped(0, gauge_width)
}

fn engine_light(trip: Flight) -> Run {
  match trip.throttle {
    :coast => styled("")
    :thrust => styled(" THRUST ", Style { ..good, reverse: true })
    :brake => styled(" BRAKE ", Style { ..notice, reverse: true })
  }
}

fn parcel_row(job: Job, clocks: Clocks) -> List<Run> {
  age = clocks.ship.elapsed()
  [
    styled(job.cargo.pad_end(13), strong),
    styled("aged ", quiet),
    styled(years_text(age), if age > job.shelf_life { bad } else { plain }),
    styled(" of ", quiet),
    styled(years_text(job.shelf_life)),
    styled(" yr by your clock", quiet),
  ]
}

// The customer's clock is seen by old light too, so its present reading is an estimate.
fn customer_row(current: Mission, clocks: Clocks, shows_estimates: Bool) -> List<Run> {
  (job, trip) = (current.job, current.trip)
  seen = job.customer.clock_seen(trip.position, trip.year())
  var row: List<Run> = [
    styled(job.customer.title.pad_end(13), Style {
      color: chart.color_of(job.customer),
      bold: true,
    }),
    styled("due ", quiet),
    styled(years_text(job.due)),
    styled("  their clock ● ", quiet),
    styled(years_text(seen), if seen > job.due { bad } else { plain }),
  ]

  if shows_estimates {
    now = clocks.customer.end
    row += [styled(" ○ ", quiet), styled(years_text(now), if now > job.due { bad } else { plain })]
  }

  row
}
