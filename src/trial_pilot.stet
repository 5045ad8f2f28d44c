// The pilot who flies each job and round before it's offered, with the player's own controls.
import ./calendar { Step, steps_in, steps_per_year }
import ./flight { Flight, Heading }
import ./navigation

// How long after the forecast a planned flight is given to dock.
const patience = 5 * steps_per_year

// A way to fly a job with the pilot's own controls: turn to `heading` and thrust, and then coast
// and brake so many steps after leaving.
pub data Plan { heading: Heading, coast_at: Step, brake_at: Step }

// How many steps a plan is given to dock. It takes as long to stop as it did to speed up.
pub fn Plan.duration(self) -> Step { @brake_at + @coast_at + patience }

pub fn plan_for(start: Flight, rapidity: F64) -> Plan {
  forecast = navigation.forecast(start, rapidity)
  Plan {
    heading: flight.heading_along(forecast.meeting - start.position),
    coast_at: steps_in(forecast.run.thrust_years),
    brake_at: steps_in(forecast.run.years - forecast.run.brake_years),
  }
}

pub fn fly(take start: Flight, plan: Plan) -> Flight {
  claim identical(flown(old start, plan, plan.duration()), some(result))

  var trip = start
  trip.turn(plan.heading - trip.heading)
  trip.set_throttle(:thrust)
  for step in 0..plan.duration() {
    invariant identical(flown(old start, plan, step), some(trip))

    // A short run goes straight from thrusting to braking.
    if step == plan.coast_at and step < plan.brake_at { trip.set_throttle(:coast) }
    if step == plan.brake_at { trip.set_throttle(:brake) }
    trip.advance()
  }

  trip
}

// A flight after so many steps of a plan. The pilot touches only the heading and the throttle.
pub spec fn flown(start: Flight, plan: Plan, steps: Int) -> Flight? {
  if steps <= 0 { return start.turned_to(plan.heading).with_throttle(:thrust) }
  (trip, step) = (try flown(start, plan, steps - 1), steps - 1)
  if step == plan.brake_at {
    trip.with_throttle(:brake).advanced()
  } else if step == plan.coast_at and step < plan.brake_at {
    trip.with_throttle(:coast).advanced()
  } else {
    trip.advanced()
  }
}
