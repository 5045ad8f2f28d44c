// A job that has been taken: its flight, the speed that the pilot is asked for, and the speed of
// time.
import ./delivery { Job }
import ./dispatch { Offer }
import ./flight { Berth, Flight, Throttle }
import ./gear { Gear }
import ./navigation
import ./relativity { Vector }
import ./round_dispatch
import ./rounds { Parcel, Round }

// How many steps of the simulation each tick runs. The steps themselves never change.
pub type Warp = Int where 1 <= it <= max_warp

const max_warp = 16

// Time slows to its usual speed this many light-years before the place to brake.
const warning_distance = 0.75

pub type Mission {
  pub readonly job: Job,
  // What the job or the leg was planned for. The screen goes by `asked_rapidity` instead.
  pub readonly planned_rapidity: F64,
  pub readonly trip: Flight,
  // The clocks wait for the first thrust, so a job can't slip away while the pilot takes aim.
  pub readonly has_launched: Bool = false,
  pub readonly warp: Warp = 1,
}
  claim @trip.target == @job.customer

  // Only passing time or a tow moves the ship or its clock.
  claim every method except [tick, tow] {
    @trip.step == old @trip.step
      and identical(@trip.ship_years, old @trip.ship_years)
      and identical(@trip.position, old @trip.position)
  }

pub fn Mission.new(offer: Offer, berth: Berth, gear: Gear) -> Mission {
  Mission.with_fuel(offer.job, offer.planned_rapidity, berth, gear, gear.capacity())
}

// The leg that takes this parcel to its customer, on the fuel that the round has in the tank.
pub fn Mission.for_leg(round: Round, parcel: Parcel, berth: Berth, gear: Gear) -> Mission {
  (job, fuel) = (round.terms.jobs[parcel], round.supply.tank)
  planned = round_dispatch.leg_rapidity(berth, round.terms.posted_for, job.customer, fuel)
  Mission.with_fuel(job, planned, berth, gear, fuel)
}

pub fn Mission.with_fuel(
  job: Job,
  planned_rapidity: F64,
  berth: Berth,
  gear: Gear,
  fuel: F64,
) -> Mission {
  Mission { job, planned_rapidity, trip: Flight.with_fuel(berth, gear, job.customer, fuel) }
}

// The rapidity that the pilot is asked for now, which the lists call Cruise. It's the planned one
// unless the fuel is too low for that, and zero for a ship at rest that ↑ can't move.
pub fn Mission.asked_rapidity(self) -> F64 { @trip.within_reach(@planned_rapidity) }

pub fn Mission.turn(edit self, by: Int) { @trip.turn(by) }

pub fn Mission.face(edit self, point: Vector) {
  @trip.turn(flight.heading_along(point - @trip.position) - @trip.heading)
}

pub fn Mission.set_throttle(edit self, throttle: Throttle) {
  if throttle is :thrust | :override { @has_launched = true }
  if @has_launched { @trip.set_throttle(throttle) }
}

pub fn Mission.tow(edit self) { @trip.tow() }

pub fn Mission.speed_up_time(edit self) {
  claim identical(self, Mission { ..old self, warp: @warp })

  @warp = min(@warp * 2, max_warp)
}

pub fn Mission.slow_down_time(edit self) {
  claim identical(self, Mission { ..old self, warp: @warp })

  @warp = max(@warp / 2, 1)
}

pub fn Mission.tick(edit self) {
  // At any speed of time, a tick is a whole number of the same plain steps.
  claim if @has_launched {
    steps = @trip.step - old @trip.step
    steps <= old @warp
      and (steps >= 1 or old @trip.stage is :docked)
      and identical(flight.after_steps(old @trip, steps), some(@trip))
  } else {
    identical(self, old self)
  }

  claim @warp == old @warp or @warp == 1

  if not @has_launched { return }
  var was_near = @is_near_braking()
  for done in 0..@warp {
    invariant 0 <= @trip.step - old @trip.step <= done
    invariant identical(flight.after_steps(old @trip, @trip.step - old @trip.step), some(@trip))

    @trip.advance()
    is_near = @is_near_braking()
    if is_near and not was_near {
      @warp = 1
      return
    }

    was_near = is_near
  }
}

fn Mission.is_near_braking(self) -> Bool {
  navigation.distance_to_brake(@trip) is some(distance) and distance <= warning_distance
}
