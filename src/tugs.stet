// The three tugs, their stations, and the jobs that they run out to.
import ./calendar { Minute }
import ./fairway { Berth, Point, minutes_per_step }
import ./passage { Passage, tugs_due }
import ./weather { Weather }

pub const count = 3
pub type TugId = Int where 0 <= it < count

pub const names: [Str; count] = ["Hector", "Mabel", "Titch"]

// It's in lower case, so that the map can't confuse a tug with a ship.
pub fn initial(tug: TugId) -> Text { names[tug].first_bytes(1).lower_ascii() }

pub table Station | title: Str {
  bar             | "The Bar"
  box_quay        | "Box Quay"
  ore_jetty       | "Ore Jetty"
  car_pier        | "Car Pier"
  town_quay       | "Town Quay"
}

pub table mooring(station: Station) -> Point {
  :bar       => 2
  :box_quay  => Berth.box_quay.channel.inner_end()
  :ore_jetty => Berth.ore_jetty.channel.inner_end()
  :car_pier  => Berth.car_pier.channel.inner_end()
  :town_quay => Berth.town_quay.channel.inner_end()
}

// From the sea to one of the innermost berths.
pub const longest_run = 21 * minutes_per_step

// Tugs draw so little that they can run at any tide.
pub fn running_time(from: Point, to: Point) -> Size {
  claim result <= longest_run

  fairway.steps_between(from, to) * minutes_per_step
}

// A tug leaves her station, joins a ship, parts from her, and is back. She's booked for all of it.
pub data Job { station: Station, leaves: Minute, joins: Minute, parts: Minute, back: Minute }

// She's alongside only while the ship is under way, and is booked for the run to where the ship
// will be when she joins, and for the run home from where they part.
pub spec fn fits(job: Job, helped: Passage) -> Bool {
  home = mooring(job.station)
  job.joins < job.parts
    and helped.position(job.joins) is some(first)
    and helped.position(job.parts - 1) is some(last)
    and job.leaves == job.joins - running_time(home, first)
    and job.back == job.parts + running_time(last, home)
}

// The job of helping with the steps of a passage from `first` to `last`. It's none if the tug would
// have had to leave before the year began.
pub fn Job.helping(helped: Passage, first: Size, last: Size, station: Station) -> Job? {
  require first <= last

  claim if result is some(job) { fits(job, helped) }

  joins = helped.step_time(first)
  parts = helped.step_time(last + 1)
  leaves = try Minute.of(joins - running_time(mooring(station), helped.route()[first]))
  back = parts + running_time(helped.route()[last], mooring(station))
  Job { station, leaves, joins, parts, back }
}

// The minutes that she spends getting there and back.
pub fn Job.running_minutes(self) -> Int { @joins - @leaves + @back - @parts }

pub fn Job.is_alongside(self, minute: Minute) -> Bool { @joins <= minute < @parts }

// Where the tug is, or none if she hasn't left or is back.
pub fn Job.position(self, helped: Passage, minute: Minute) -> Point? {
  if minute < @leaves or minute >= @back { return none }
  if @is_alongside(minute) { return helped.position(minute) }

  home = mooring(@station)
  if minute < @joins {
    fairway.path(home, try helped.position(@joins))[(minute - @leaves) / minutes_per_step]
  } else {
    fairway.path(try helped.position(@parts - 1), home)[(minute - @parts) / minutes_per_step + 1]
  }
}

// Each tug's part in a passage.
pub type Crew = [Job?; count]

pub spec fn tugs_beside(crew: Crew, minute: Minute) -> Int {
  crew.count(job => job is some(booked) and booked.joins <= minute < booked.parts)
}

pub spec fn is_crewed(helped: Passage, crew: Crew, weather: Weather) -> Bool {
  (every job in crew {
    if job is some(booked) { fits(booked, helped) }
  })
    and every minute: Minute {
      tugs_beside(crew, minute) >= tugs_due(helped, weather, minute)
    }
}

// A tug's run from one station to another.
pub data Move { from: Station, to: Station, leaves: Minute }

pub fn Move.arrives(self) -> Int { @leaves + running_time(mooring(@from), mooring(@to)) }

// `station` is where she'll be once she has made her `moves`.
pub type Tug { pub readonly station: Station, pub readonly moves: List<Move> = [] }
  // She makes one move at a time.
  claim every i in 0..@moves.size, j in 0..i { @moves[j].arrives() <= @moves[i].leaves }

pub fn Tug.new(station: Station) -> Tug { Tug { station } }

// The first minute at which she can leave her station for a new job.
pub fn Tug.ready_at(self) -> Int {
  claim every move in @moves { move.arrives() <= result }

  @moves.last()?.arrives() else 0
}

pub fn Tug.is_moving(self, minute: Minute) -> Bool {
  @moves.any(move => move.leaves <= minute < move.arrives())
}

// Where she is, if she isn't out on a job.
pub fn Tug.position(self, minute: Minute) -> Point {
  move = @moves.first_where(next => minute < next.arrives()) else return mooring(@station)
  fairway.path(mooring(move.from), mooring(move.to))[
    max(minute - move.leaves, 0) / minutes_per_step
  ]
}

// Sends her to a new station, after any move that she has begun and no sooner than `free_at`, when
// she'll be back from the jobs that she's committed to. A move that she hasn't begun is forgotten,
// so the player can change their mind at no cost, unless one of those jobs starts from its end.
pub fn Tug.send(edit self, to: Station, now: Minute, free_at: Minute) {
  claim @station == to
  claim every move in @moves {
    (old @moves).has(move) or move.leaves >= max(now + 1, free_at)
  }

  earliest = max(now + 1, free_at)
  from = @moves.first_where(move => move.leaves >= earliest)?.from else @station
  @moves.retain(move => move.leaves < earliest and now < move.arrives())
  if from != to {
    @moves.push(Move { from, to, leaves: max(earliest, @ready_at()) })
  }

  @station = to
}

pub type Fleet = [Tug; count]

// Each job starts from its tug's station, once she has got there.
pub spec fn starts_on_station(crew: Crew, fleet: Fleet) -> Bool {
  every tug, job in crew {
    if job is some(booked) {
      booked.station == fleet[tug].station
        and every move in fleet[tug].moves { move.arrives() <= booked.leaves }
    }
  }
}

pub fn starting_fleet() -> Fleet { [Tug(:bar), Tug(:box_quay), Tug(:town_quay)] }
