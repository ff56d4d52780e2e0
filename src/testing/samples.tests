// Times, ships, weather and harbors for the other tests to use.
import random
import ../calendar { Minute, day, hour }
import ../fairway { Berth, Depth }
import ../harbor { Harbor }
import ../ships { Kind, Ship, Traffic }
import ../weather { Compass, Knots, Weather, Wind }

pub fn in_april(date: Size, hours: Size, minutes: Size) -> Minute {
  (date - 1) * day + hours * hour + minutes
}

pub fn ship(kind: Kind, berth: Berth, depth: Depth = 400, id: Size = 0) -> Ship {
  Ship { id, kind, depth, berth, arrives: 10 * hour, stay: 5 * hour, dues: 1000 }
}

pub fn blowing(from: Compass, knots: Knots) -> Weather { Weather.steady(Wind { from, knots }) }

pub fn calm() -> Weather { blowing(:west, 0) }

// A calm month, but for the hours that start in this time. Three tugs can't hold a tall ship then.
pub fn gale_between(from: Minute, until: Minute) -> Weather {
  Weather.hourly(List.filled_by(30 * 24, index => {
    Wind { from: :northwest, knots: if from <= index * hour < until { 40 } else { 0 } }
  }))
}

// A harbor where only these ships call, for the first three months.
pub fn harbor_with(callers: [Ship], weather: Weather = calm()) -> Harbor {
  var traffic = Traffic.new(random.new(0))
  while traffic.announce(3 * calendar.month) is not none {}
  Harbor.expecting(callers, weather, traffic)
}

// She starts in at 05:30 on 6 April. Her only water to sail before the 15th is at 19:20 that day.
pub fn last_before_neaps() -> Ship {
  Ship { ..ship(:boxes, :box_quay, 990), arrives: in_april(6, 0, 0) }
}

// She starts in at 19:40 on 8 April. She has water to sail at 09:40 on the 9th, and then none until
// 00:30 on the 12th.
pub fn nearly_neaped() -> Ship {
  Ship { ..ship(:boxes, :box_quay, 936), arrives: in_april(8, 14, 10) }
}

// A harbor at 08:30 on 9 April, where that ship has just been put off until the 12th. Two tugs have
// been sent to new stations, and can't reach her in time.
pub fn kept_by_mud() -> Harbor {
  var harbor = harbor_with([nearly_neaped()])
  harbor.advance(in_april(9, 8, 30))
  harbor.station_tug(0, :ore_jetty)
  harbor.station_tug(2, :bar)
  harbor
}

// Ships this deep are short of water for part of a tide.
pub type Deep = Int where 700 <= it <= 1250

// A minute in the first two days.
pub type Early = Int where 0 <= it < 2 * day
