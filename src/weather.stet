// The wind. A whole year of it is rolled at the start, so the pilot's forecast is always right.
import random
import ./calendar { Minute, Month, hour, year }
import ./fairway { Channel }

pub table Compass | mark: Str {
  north           | "N"
  northeast       | "NE"
  east            | "E"
  southeast       | "SE"
  south           | "S"
  southwest       | "SW"
  west            | "W"
  northwest       | "NW"
}

pub type Knots = Int where 0 <= it <= 60

pub data Wind { from: Compass, knots: Knots }

table heading(channel: Channel) -> Compass {
  :north_cut => :northeast
  :south_cut => :southeast
  else       => :east
}

// The percentage of the wind that the land lets through.
table exposure(channel: Channel) -> Int {
  :bar                       => 100
  :narrows                   => 70
  :north_cut or :south_cut   => 90
  :long_reach or :town_reach => 70
}

// The part of the wind that blows across a channel, in knots.
pub fn Wind.across(self, channel: Channel) -> Int {
  percent_abeam = match (Int(@from) - Int(heading(channel))).floor_mod(4) {
    0 => 0
    2 => 100
    else => 71
  }

  @knots * percent_abeam * exposure(channel) / 10_000
}

// The strongest that a spell of weather can blow in each month.
table strongest(month: Month) -> Knots {
  :june or :july or :august          => 26
  :april or :may or :september       => 32
  :october or :march                 => 40
  :november or :december or :january => 48
  :february                          => 44
}

// There's one wind for each hour, and the hours repeat when they run out.
pub type Weather { hours: Frozen<List<Wind>> } where hours.size > 0

pub fn Weather.hourly(take winds: List<Wind>) -> Weather {
  require winds.size > 0

  Weather { hours: Frozen.of(winds) }
}

pub fn Weather.steady(wind: Wind) -> Weather { Weather.hourly([wind]) }

// In each spell, the wind shifts a little, and then rises or falls smoothly to a new strength.
pub fn Weather.roll(edit rng: random.Rng) -> Weather {
  var hours = List<Wind>(), wind = Wind { from: :west, knots: 8 }
  while hours.size * hour < year {
    from = Compass.all[(Int(wind.from) + rng.between(-2, 2)).floor_mod(8)]
    limit = strongest(calendar.month_of(hours.size * hour))
    change = rng.between(3, limit) - wind.knots
    length = rng.between(12, 36)
    for step in 1..=length {
      hours.push(Wind { from, knots: wind.knots + change * step / length })
    }

    wind = Wind { from, knots: wind.knots + change }
  }

  Weather.hourly(hours)
}

pub fn Weather.wind(self, minute: Minute) -> Wind { @hours[minute / hour % @hours.size] }
