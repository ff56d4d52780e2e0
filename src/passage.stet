// What a ship needs for a passage that starts at a given minute: water under her, and tugs.
import ./calendar { Minute }
import ./fairway { Channel, Point, Way, minutes_per_step, places }
import ./seabed { Seabed }
import ./ships { Ship, slot }
import ./weather { Weather }

// A ship's way in or out, and when she sets off.
pub data Passage { ship: Ship, way: Way, start: Minute }

pub fn Passage.route(self) -> [Point] { fairway.route(@ship.berth, @way) }

// The first minute at which she's no longer moving.
pub fn Passage.end(self) -> Int { @start + @route().size * minutes_per_step }

// Where the ship is, or none if she hasn't started or has finished.
pub fn Passage.position(self, minute: Minute) -> Point? {
  claim (result is not none) == (@start <= minute < @end())

  if minute < @start { return none }
  @route().get((minute - @start) / minutes_per_step)
}

pub spec fn stays_afloat(passage: Passage, seabed: Seabed) -> Bool {
  every minute: Minute {
    if passage.position(minute) is some(point) { seabed.water(point, minute) >= passage.ship.depth }
  }
}

// Whether the predicted depth is enough at each point, for every minute that she'll be over it.
pub fn Passage.has_water(self, seabed: Seabed) -> Bool {
  claim result == stays_afloat(self, seabed)

  for minute in @start..@end() {
    point = @position(minute) else panic("she's under way")
    if seabed.water(point, minute) < @ship.depth { return false }
  }

  true
}

pub spec fn clears_the_rock(passage: Passage) -> Bool {
  every minute: Minute {
    if passage.position(minute) is some(point) {
      places[point].channel.rock + fairway.tide_at(point, minute) >= passage.ship.depth
    }
  }
}

// Whether there would be enough water if all the mud were dredged away.
pub fn Passage.has_tide(self) -> Bool {
  claim result == clears_the_rock(self)

  for minute in @start..@end() {
    point = @position(minute) else panic("she's under way")
    if places[point].channel.rock + fairway.tide_at(point, minute) < @ship.depth { return false }
  }

  true
}

// The channel with the shallowest place where she'd run aground, or the shallowest of all if the
// dredger has just cleared her way. It goes by the seabed and not by the water, or a falling tide
// would always blame the end of her route.
pub fn Passage.worst_shoal(self, seabed: Seabed) -> Channel {
  points = @route()
  offset = List.filled_by(@end() - @start, index => index).min_by(index => {
    (point, minute) = (points[index / minutes_per_step], @start + index)
    (seabed.water(point, minute) >= @ship.depth, seabed.depth(point, minute))
  }) else panic("a route has points")

  places[points[offset / minutes_per_step]].channel
}

pub fn Passage.step_time(self, step: Size) -> Minute { @start + step * minutes_per_step }

// A ship has her own tugs while she's swung, and for the two points next to that.
const berthing_steps = fairway.swinging_steps + 2

// The extra tugs that push a tall ship sideways against a crosswind.
pub table extra_tugs(crosswind: Int) -> Size {
  0..=15  => 0
  16..=25 => 1
  else    => 2
}

// The tugs that the rules give her in one minute: her own for the half hour nearest her berth, and
// more if she's tall and the wind is across her.
pub spec fn tugs_due(passage: Passage, weather: Weather, minute: Minute) -> Int {
  point = passage.position(minute) else return 0
  is_near_berth = match passage.way {
    :inbound => minute >= passage.end() - 30
    :outbound => minute < passage.start + 30
  }

  own = if is_near_berth { passage.ship.kind.tugs } else { 0 }
  crosswind = weather.wind(minute).across(places[point].channel)
  if not passage.ship.kind.is_tall or crosswind < 16 { return own }
  own + if crosswind < 26 { 1 } else { 2 }
}

// How many tugs she needs at each step of her route.
pub fn Passage.tugs_needed(self, weather: Weather) -> List<Size> {
  claim result.size == @route().size
  claim every step, need in result { need == tugs_due(self, weather, @step_time(step)) }

  // The wind changes on the hour, so it holds for each whole step if she starts on a slot.
  claim if @start % slot == 0 {
    every minute: Minute {
      if @start <= minute < @end() {
        result[(minute - @start) / minutes_per_step] == tugs_due(self, weather, minute)
      }
    }
  }

  points = @route()
  List.filled_by(points.size, step => {
    from_berth = if @way is :outbound { step } else { points.size - 1 - step }
    berthing = if from_berth < berthing_steps { @ship.kind.tugs } else { 0 }
    crosswind = weather.wind(@step_time(step)).across(places[points[step]].channel)
    berthing + if @ship.kind.is_tall { extra_tugs(crosswind) } else { 0 }
  })
}
