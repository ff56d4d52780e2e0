// Ships and weather for the other tests to use.
import ./calendar { hour }
import ./fairway { Berth, Depth }
import ./ships { Kind, Ship }
import ./weather { Compass, Knots, Weather, Wind }

pub fn ship(kind: Kind, berth: Berth, depth: Depth = 400, id: Size = 0) -> Ship {
  Ship { id, kind, depth, berth, arrives: 10 * hour, stay: 5 * hour, dues: 1000 }
}

pub fn blowing(from: Compass, knots: Knots) -> Weather { Weather.steady(Wind { from, knots }) }

pub fn calm() -> Weather { blowing(:west, 0) }
