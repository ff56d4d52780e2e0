// The ships that call, and the traffic that brings them.
import random
import ./calendar { Minute, Month, day, hour, month }
import ./fairway { Berth, Depth }

// Ships arrive, finish their cargo and begin their passages only at multiples of this many minutes.
pub const slot = 10

// A ship is announced this long before she arrives.
pub const notice = day

// A ship that hasn't started in by this long after her arrival takes her cargo elsewhere.
pub const patience = 2 * day

// `tugs` is how many she needs at her berth in a calm. A tall ship needs more in a crosswind.
pub table Kind | title: Str | tugs: Size | is_tall: Bool {
  coaster      | "Coaster"  | 1          | false
  grain        | "Grain"    | 1          | false
  cars         | "Cars"     | 1          | true
  liner        | "Liner"    | 2          | true
  boxes        | "Boxes"    | 2          | true
  ore          | "Ore"      | 2          | false
}

pub type Stay = Int where 5 * hour <= it <= day

// `depth` is all the water that she needs, with room under her keel, both coming and going.
// `stay` is how long her cargo takes, and `dues` is what she pays when she has sailed.
pub data Ship {
  id: Size,
  kind: Kind,
  depth: Depth,
  berth: Berth,
  arrives: Minute,
  stay: Stay,
  dues: Size,
}

// A name's first letter stands for the ship on the map.
const names: List<Text> = """
  Albatross Bonny_Kate Curlew Dunlin Eider Fulmar Gannet Halcyon Isolde Juno Kittiwake Lodestar
  Mermaid Nereid Osprey Petrel Quest Redshank Sanderling Tern Ulysses Vega Whimbrel Xanthe Yarrow
  Zephyr Argo Boreas Calypso Dauntless Endeavour Fair_Wind Good_Hope Hesper Ingrid Jolly_Tar Kraken
  Late_Again Mudlark Neptune Orion Puffin Queen_Mab Rosalind Slow_Coach Triton Undine Valiant
  Wanderer Xenia Yeoman Zenith
  """.words()
  .map(word => word.replace("_", " "))

pub fn Ship.name(self) -> Text { names[@id % names.size] }

pub fn Ship.letter(self) -> Text { @name().first_bytes(1) }

pub fn Ship.gives_up_at(self) -> Minute { @arrives + patience }

// What the ships of one kind are like. `share` is how common they are, `depth` is the least that
// one needs, and `dues` is what that one pays. A coaster may want any berth.
data Trade { share: F64, berth: Berth?, depth: Depth, hours: Int, dues: Int }

table trade(kind: Kind) -> Trade {
  :coaster => Trade { share: 4.0, berth: none, depth: 450, hours: 5, dues: 600 }
  :grain   => Trade { share: 2.5, berth: :town_quay, depth: 700, hours: 7, dues: 1800 }
  :cars    => Trade { share: 2.5, berth: :car_pier, depth: 700, hours: 5, dues: 1800 }
  :liner   => Trade { share: 0.5, berth: :car_pier, depth: 800, hours: 5, dues: 3000 }
  :boxes   => Trade { share: 3.0, berth: :box_quay, depth: 820, hours: 5, dues: 2600 }
  :ore     => Trade { share: 2.0, berth: :ore_jetty, depth: 900, hours: 7, dues: 3600 }
}

// Each month, one trade brings more ships than usual.
pub data Season { busy: Kind, news: Text }

pub table season(of: Month) -> Season {
  :april     => Season { busy: :coaster, news: "Coasters crowd in after the winter." }
  :may       => Season { busy: :boxes, news: "A box line tries out the Box Quay." }
  :june      => Season { busy: :liner, news: "The first liners call at the Car Pier." }
  :july      => Season { busy: :liner, news: "High season for liners at the Car Pier." }
  :august    => Season { busy: :grain, news: "The harvest starts to fill the Town Quay." }
  :september => Season { busy: :grain, news: "Grain ships race for the Town Quay." }
  :october   => Season { busy: :ore, news: "The mill stocks up at the Ore Jetty." }
  :november  => Season { busy: :boxes, news: "The holiday rush hits the Box Quay, in gales." }
  :december  => Season { busy: :boxes, news: "More gales, and more boxes for the Box Quay." }
  :january   => Season { busy: :cars, news: "New models land at the Car Pier, in gales." }
  :february  => Season { busy: :ore, news: "A second furnace is lit by the Ore Jetty." }
  :march     => Season { busy: :ore, news: "The deepest ships yet want the Ore Jetty." }
}

// The ship that arrives after one that came at `previous`. Ships get deeper as the year goes on,
// and the deeper ones pay more.
fn roll_ship(edit rng: random.Rng, id: Size, previous: Minute) -> Ship {
  // The first few come close together, so that the game opens on a busy harbor.
  arrives = previous + slot * rng.between(6, if id < 4 { 9 } else { 72 })
  busy = season(calendar.month_of(arrives)).busy
  shares = Kind.all.map(kind => trade(kind).share + if kind == busy { 3.0 } else { 0.0 })
  kind = Kind.all[rng.weighted(shares) else panic("every trade has a share")]
  usual = trade(kind)
  growth = arrives % calendar.year / month
  extra_depth = 10 * rng.between(0, 15 + growth)
  Ship {
    id,
    kind,
    depth: usual.depth + extra_depth,
    berth: usual.berth else Berth.all[rng.below(Berth.all.size)],
    arrives,
    stay: hour * (usual.hours + rng.between(0, 3)),
    dues: (usual.dues + usual.dues * extra_depth / 250).round_up(50),
  }
}

// The ships that come depend on the seed alone, and not on how the harbor is run.
pub type Traffic { rng: random.Rng, upcoming: Ship }

pub fn Traffic.new(take rng: random.Rng) -> Traffic {
  upcoming = roll_ship(edit rng, 0, 0)
  Traffic { rng, upcoming }
}

// Ships are numbered in turn, so none is announced twice.
pub fn Traffic.has_announced(self, ship_id: Size) -> Bool { ship_id < @upcoming.id }

// Returns the next ship, if she's near enough to be announced.
pub fn Traffic.announce(edit self, now: Minute) -> Ship? {
  ship = @upcoming
  if ship.arrives > now + notice { return none }
  @upcoming = roll_ship(edit @rng, ship.id + 1, ship.arrives)
  ship
}
