// The instruments that the pilot flies by.
import extra/tui { Run, Style }
import ./calendar { Reading, years_text }
import ./chart
import ./copilot { Advice, Shortage }
import ./delivery { Clocks, Job }
import ./flight { Berth, Flight }
import ./mission { Mission }
import ./rounds { Round, parcel_count }
import ./words { bad, good, key_row, notice, plain, quiet, strong, styled }

const gauge_width = 16

// The column at which the forecast for each limit begins.
const outlook_column = 56

pub fn rows(
  current: Mission,
  loaded: Berth,
  shows_estimates: Bool,
  round: Round? = none,
) -> List<List<Run>> {
  clocks = delivery.read_clocks(loaded, current.trip)
  var parcel = parcel_row(current.job, clocks)
  var customer = customer_row(current, clocks, shows_estimates)
  shows_outlook = shows_estimates or current.trip.fuel <= 0.0 or current.trip.stage is not :flying
  if shows_outlook and copilot.outlook(current, loaded) is some(outlook) {
    add_outlook(edit parcel, outlook.freshness, "fresh", "spoiled")
    add_outlook(edit customer, outlook.time_to_spare, "early", "late")
  }

  advice = advice_text(copilot.advise(current, shows_estimates), current)
  var lines: List<List<Run>> = [[advice], ship_row(current.trip), parcel, customer]
  if round is some(in_hand) { lines.push(round_row(in_hand, current.trip)) }
  lines.push(keys(current, round))
  lines
}

fn round_row(round: Round, leg: Flight) -> List<Run> {
  [
    styled("Round".pad_end(13), strong),
    styled("stop {round.stops_made() + 1} of {parcel_count}"),
    styled("  spare ", quiet),
    styled(words.fuel_text(round.supply.spare, leg.gear.capacity())),
  ]
}

fn keys(current: Mission, round: Round?) -> List<Run> {
  if not current.has_launched {
    going_back = match round {
      none => "put the job back"
      some(in_hand) => if in_hand.has_begun() { "back to the list" } else { "put the round back" }
    }

    return key_row([("←→", "aim")])
      + launch_keys(current.trip)
      + key_row([("e", "estimate"), ("esc", going_back), ("?", "help")])
  }

  // This takes the keys' row, so that it never hides the advice.
  trip = current.trip
  if trip.stage is :flying and trip.fuel > 0.0 and not trip.has_fuel_to_spare() {
    return key_row([("←→", "turn")])
      + [styled("↑ at fuel limit  o override  ", notice)]
      + key_row([("space", "coast"), ("↓", "brake"), ("+-", "time"), ("?", "help")])
  }

  key_row([
    ("←→", "turn"),
    ("↑", "thrust"),
    ("space", "coast"),
    ("↓", "brake"),
    ("+-", "time"),
    ("e", "estimate"),
    ("?", "help"),
  ])
}

fn launch_keys(trip: Flight) -> List<Run> {
  if trip.can_thrust() { return key_row([("↑", "launch")]) }
  if trip.fuel > 0.0 { key_row([("t", "tow"), ("o", "override")]) } else { key_row([("t", "tow")]) }
}

fn advice_text(advice: Advice, current: Mission) -> Run {
  name = current.job.customer.title
  asked_speed = words.speed_text(current.asked_rapidity().tanh())
  match advice {
    :aim_straight => styled("{name} never moves, so fly straight at it.", good)
    :lead_target(travel) => {
      way = if current.job.customer.speed < 0.0 { "clockwise" } else { "counterclockwise" }
      styled("Lead the target: {name} will go {travel.to_fixed(1)} ly {way} while you fly.", good)
    }
    :speed_up => styled("Thrust up to {asked_speed} or more, then coast.", good)
    :correct_course(miss, needs_speed) => {
      side = if miss > 0.0 { "left (←)" } else { "right (→)" }
      thrust = if needs_speed { "thrust to {asked_speed}" } else { "thrust" }
      styled(
        "You'll miss by {miss.abs().to_fixed(1)} ly. Turn {side} of your course, and {thrust}.",
        notice,
      )
    }
    :too_slow(years) =>
      styled("You won't dock within {years} years at this speed. Press t for a tow.", notice)
    :brake_in(distance) => styled("Brake in {distance.to_fixed(1)} ly.", good)
    :brake_now => styled(" BRAKE NOW (↓) ", Style { ..notice, reverse: true })
    :keep_braking => styled(
      "{name} can catch you inside its ring, at up to {current.trip.gear.catch_speed().to_fixed(1)}c.",
      good,
    )
    :hold_course => styled("You're slow enough to be caught. Coast into {name}'s ring.", good)
    :turn_back(false) => styled("{name} is behind you. Brake (↓).", notice)
    :turn_back(true) => styled("{name} is behind you. Brake (↓), face it (f) and thrust.", notice)
    :set_off_again => styled("You've stopped. Face {name} (f) and thrust.", notice)
    :stranded(shortage, years_to_dock) => stranded_text(shortage, years_to_dock)
    :sit_back => styled("Caught! {name} is reeling you in. The clocks run until you touch.", good)
  }
}

fn stranded_text(shortage: Shortage, years_to_dock: F64?) -> Run {
  match (shortage, years_to_dock) {
    (_, some(years)) => {
      lack = if shortage is :empty_tank { "No fuel left" } else { "Too little fuel" }
      wait = "you'll dock in {years.to_fixed(1)} yr if you wait"
      styled("{lack}, but {wait}. Or press t for a tow.", notice)
    }
    (:at_fuel_limit, none) => styled("There's too little fuel to thrust. Press t for a tow.", bad)
    (:cannot_launch | :cannot_slow_down | :empty_tank, none) =>
      styled("There isn't enough fuel left to dock. Press t for a tow.", bad)
  }
}

fn add_outlook(edit row: List<Run>, margin: Reading, if_kept: Str, if_broken: Str) {
  row.push(styled(" ".repeat(max(outlook_column - tui.row_width(row), 1)) + "→ ", quiet))
  (verdict, style) = if margin >= 0 { (if_kept, good) } else { (if_broken, bad) }
  row.push(styled("{verdict} by {(F64(margin.abs()) / 100.0).to_fixed(1)} yr", style))
}

fn ship_row(trip: Flight) -> List<Run> {
  // A beam pulls at a round speed, which a float's error mustn't round down to the one below.
  speed = trip.momentum.speed() + if trip.stage is :reeling { 1e-9 } else { 0.0 }
  [
    styled("Ship".pad_end(13), strong),
    styled(words.speed_text(speed).pad_end(7), strong),
    styled(" clock ÷", quiet),
    styled(trip.momentum.gamma().to_fixed(2)),
    styled("  fuel ", quiet),
  ]
    + fuel_gauge(trip)
    + [styled(" "), engine_light(trip)]
}

// The fuel that it would take to stop is drawn apart from what's free to use.
fn fuel_gauge(trip: Flight) -> List<Run> {
  left = gauge_cells(trip.fuel / trip.gear.capacity())
  reserved = min(gauge_cells(trip.momentum.rapidity() / trip.gear.capacity()), left)
  [
    styled("▒".repeat(reserved), notice),
    styled("█".repeat(left - reserved), good),
    styled("·".repeat(gauge_width - left), quiet),
    styled(" {-delivery.fuel_bill(trip)} cr"),
  ]
}

fn gauge_cells(share: F64) -> Int {
  (share * F64(gauge_width)).ceil().to_int_clamped(0, gauge_width)
}

fn engine_light(trip: Flight) -> Run {
  match trip.throttle {
    :coast => styled("")
    :thrust | :override if not trip.is_thrusting() => styled("")
    :thrust => styled(" THRUST ", Style { ..good, reverse: true })
    :override => styled(" THRUST ", Style { ..bad, reverse: true })
    :brake => styled(" BRAKE ", Style { ..notice, reverse: true })
  }
}

fn parcel_row(job: Job, clocks: Clocks) -> List<Run> {
  age = clocks.ship.elapsed()
  [
    styled(job.cargo.pad_end(13), strong),
    styled("aged ", quiet),
    styled(years_text(age), if age > job.shelf_life { bad } else { plain }),
    styled(" of ", quiet),
    styled(years_text(job.shelf_life)),
    styled(" yr by your clock", quiet),
  ]
}

// The customer's clock is seen by old light too, so its present reading is an estimate.
fn customer_row(current: Mission, clocks: Clocks, shows_estimates: Bool) -> List<Run> {
  (job, trip) = (current.job, current.trip)
  seen = job.customer.clock_seen(trip.position, trip.year())
  var row: List<Run> = [
    styled(job.customer.title.pad_end(13), Style {
      color: chart.color_of(job.customer),
      bold: true,
    }),
    styled("due ", quiet),
    styled(years_text(job.due)),
    styled("  their clock ● ", quiet),
    styled(years_text(seen), if seen > job.due { bad } else { plain }),
  ]

  if shows_estimates {
    now = clocks.customer.end
    row += [styled(" ○ ", quiet), styled(years_text(now), if now > job.due { bad } else { plain })]
  }

  row
}
