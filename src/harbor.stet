// The whole harbor, and what happens in it from one minute to the next.
import random
import ./calendar { Minute, hour }
import ./call { Call, Stage, is_unlisted }
import ./diary {
  Diary, arrivals_sail_within_three_days, books_all_out, is_unbooked, respects_begun,
}
import ./dredger { Dredger }
import ./fairway { Channel, Point, Way }
import ./ledger { Ledger, balance, fees_paid }
import ./passage { Passage }
import ./plan { StationChange }
import ./priority { Policy, Priority }
import ./seabed { is_no_shallower }
import ./ships { Ship, Traffic, slot }
import ./tugs { Station, TugId }
import ./weather { Weather }

pub type Harbor {
  pub readonly now: Minute = 0,
  pub readonly diary: Diary,
  pub readonly dredger: Dredger = Dredger.new(),
  // In the order that the ships arrive.
  pub readonly calls: List<Call> = [],
  pub readonly ledger: Ledger = Ledger.new(),
  pub readonly policy: Policy = :earliest,
  traffic: Traffic,
}
  // A ship that's booked in is always booked out too.
  claim books_all_out(@diary.visits)

  // Until her passage in has begun, that's within three days of when her cargo will be done.
  claim arrivals_sail_within_three_days(@diary.visits, @now)

  // A passage that has begun is never changed, by any order or by the passing of time.
  claim every method {
    respects_begun((old @diary).visits, old @now, @diary.visits, @now)
  }

  claim every caller in @calls { @traffic.has_announced(caller.ship.id) }

  // A ship that's gone is never listed or booked again.
  claim every method {
    every ship_id: Size {
      if is_gone(old self, ship_id) { is_gone(self, ship_id) }
    }
  }

  // A month that's closed never changes.
  claim every method { (old @ledger).closed.is_prefix_of(@ledger.closed) }

  // Nothing makes any place shallower than was predicted, or changes the forecast.
  claim every method {
    is_no_shallower(@diary.seabed, (old @diary).seabed) and @diary.weather == (old @diary).weather
  }

// She has been announced, and is now neither listed nor booked.
pub spec fn is_gone(harbor: Harbor, ship_id: Size) -> Bool {
  harbor.traffic.has_announced(ship_id)
    and is_unlisted(harbor.calls, ship_id)
    and is_unbooked(harbor.diary.visits, ship_id)
}

pub fn Harbor.new(seed: Int) -> Harbor {
  var rng = random.new(seed)
  weather = Weather.roll(edit rng)
  Harbor.expecting([], weather, Traffic.new(rng))
}

// A harbor that these ships will call at, ahead of those that the traffic brings.
pub fn Harbor.expecting(callers: [Ship], weather: Weather, take traffic: Traffic) -> Harbor {
  require callers.all(ship => traffic.has_announced(ship.id))

  var harbor = Harbor {
    diary: Diary.new(weather),
    traffic,
    calls: callers.map(ship => Call { ship }),
  }

  _ = harbor.announce_ships()
  harbor.replan()
  harbor
}

pub fn Harbor.stage(self, ship: Ship) -> Stage { call.stage(ship, @diary.visit_of(ship), @now) }

pub fn Harbor.tug_position(self, tug: TugId) -> Point {
  (job, helped) = @diary.job_of(tug, @now) else return @diary.fleet[tug].position(@now)
  job.position(helped, @now) else panic("she's out on this job")
}

pub fn Harbor.set_priority(edit self, index: Size, chosen: Priority) {
  @calls[index].priority = chosen
  @replan()
}

// It's too late once her passage in has begun, which may be while she's still expected or at
// anchor, if a tug has set off to meet her.
pub fn Harbor.can_turn_away(self, ship: Ship) -> Bool {
  not (@diary.visit_of(ship) is some(visit) and visit.inbound.begins() <= @now)
}

// The new plan withdraws her bookings, and only books the ships that are left.
pub fn Harbor.turn_away(edit self, index: Size) {
  require index < @calls.size and @can_turn_away(@calls[index].ship)

  spec leaving = (old @calls)[index].ship
  claim is_gone(self, leaving.id)
  claim fees_paid(@ledger) == fees_paid(old @ledger) + leaving.dues / 5
  claim balance(@ledger.current) == balance((old @ledger).current) - leaving.dues / 5

  ship = @calls[index].ship
  @calls.retain(caller => caller.ship.id != ship.id)
  @ledger.record_turning_away(ship)
  @replan()
}

pub fn Harbor.set_policy(edit self, policy: Policy) {
  @policy = policy
  @replan()
}

// The first ship in the list that this change of station would leave with no way out.
pub fn Harbor.shut_in_by(self, tug: TugId, station: Station) -> Ship? {
  plan.shut_in_by(@diary, @calls, @policy, @now, StationChange { tug, station })
}

pub fn Harbor.station_tug(edit self, tug: TugId, station: Station) {
  require @shut_in_by(tug, station) is none

  @replan(StationChange { tug, station })
}

pub fn Harbor.order_deeper(edit self, channel: Channel) {
  @dredger.deepen(channel, @diary.seabed, @now)
}

pub fn Harbor.order_shallower(edit self, channel: Channel) {
  @dredger.ease(channel, @diary.seabed, @now)
}

pub fn Harbor.hurry_order(edit self, channel: Channel) { @dredger.hurry(channel) }

pub fn Harbor.advance(edit self, minutes: Size) {
  claim @now == old @now + minutes
  claim fees_paid(@ledger) == fees_paid(old @ledger)

  // Each month is closed just as it ends.
  claim @ledger.closed.size - @now / calendar.month
    == (old @ledger).closed.size - old @now / calendar.month

  for _ in 0..minutes {
    // Time is charged for as it passes, so a month that has just opened has nothing on its books.
    if @now % slot == 0 { @count_delays() }
    @burn_fuel()
    @now += 1
    if @now % slot == 0 { @begin_slot() }
    if @now % calendar.month == 0 { @ledger.close_month(calendar.month_of(@now)) }
  }
}

fn Harbor.begin_slot(edit self) {
  claim fees_paid(@ledger) == fees_paid(old @ledger)

  @see_ships_off()
  has_new_ships = @announce_ships()
  has_new_depth = @now % hour == 0 and @dredge()
  if has_new_ships or has_new_depth or @now % plan.interval == 0 { @replan() }
}

fn Harbor.see_ships_off(edit self) {
  claim fees_paid(@ledger) == fees_paid(old @ledger)

  for index in reverse 0..@calls.size {
    ship = @calls[index].ship
    match @stage(ship) {
      :sailed => @ledger.record_sailing(ship)
      :gave_up => @ledger.record_loss(ship)
      else => continue
    }

    _ = @calls.remove(index)
  }

  @diary.forget_finished(@now)
}

fn Harbor.count_delays(edit self) {
  claim fees_paid(@ledger) == fees_paid(old @ledger)

  for edit caller in @calls {
    ship = caller.ship
    way: Way = match call.stage(ship, @diary.visit_of(ship), @now) {
      :anchored => :inbound
      :ready => :outbound
      else => {
        caller.held_by = none
        continue
      }
    }

    @ledger.record_wait(ship, caller.wait(Passage { ship, way, start: @now }, @diary.seabed))
  }
}

// A ship's dues cover her tugs while they're beside her.
fn Harbor.burn_fuel(edit self) {
  claim fees_paid(@ledger) == fees_paid(old @ledger)

  for tug in 0..tugs.count {
    is_running = @diary.job_of(tug, @now) is some((job, _)) and not job.is_alongside(@now)
    if is_running or @diary.fleet[tug].is_moving(@now) {
      @ledger.pay(:fuel, ledger.fuel_per_minute)
    }
  }
}

// Returns whether the dredger finished a point. The pilot counts only on what she has already dug.
fn Harbor.dredge(edit self) -> Bool {
  cut = @dredger.work(@diary.seabed, @now) else return false
  @diary.dredge(cut.point, cut.depth, @now)
  @ledger.pay(:dredging, cut.cost)
  cut.finishes_point
}

// Returns whether there were any.
fn Harbor.announce_ships(edit self) -> Bool {
  known = @calls.size
  while @traffic.announce(@now) is some(ship) { @calls.push(Call { ship }) }
  @calls.size > known
}

// Has the pilot book again every passage that hasn't begun.
fn Harbor.replan(edit self, change: StationChange? = none) {
  claim identical(@ledger, old @ledger)

  plan.make(edit @diary, edit @calls, @policy, @now, change)
}
