// Ships, weather and harbors for the other tests to use.
import random
import ./calendar { hour }
import ./fairway { Berth, Depth }
import ./harbor { Harbor }
import ./ships { Kind, Ship, Traffic }
import ./weather { Compass, Knots, Weather, Wind }

pub fn ship(kind: Kind, berth: Berth, depth: Depth = 400, id: Size = 0) -> Ship {
  Ship { id, kind, depth, berth, arrives: 10 * hour, stay: 5 * hour, dues: 1000 }
}

pub fn blowing(from: Compass, knots: Knots) -> Weather { Weather.steady(Wind { from, knots }) }

pub fn calm() -> Weather { blowing(:west, 0) }

// A harbor where only these ships call, for the first three months.
pub fn harbor_with(callers: [Ship], weather: Weather = calm()) -> Harbor {
  var traffic = Traffic.new(random.new(0))
  while traffic.announce(3 * calendar.month) is not none {}
  Harbor.expecting(callers, weather, traffic)
}
