import ./calendar { hour, month }
import ./testing/samples { ship }

// What's in a ship's way, and for how many slots running. A tide is 78 of them.
type Spell = (Obstacle, Slots)
type Slots = Int where 1 <= it <= 100
type Spells = List<Spell> where it.size <= 8

fn slot_by_slot(spells: [Spell]) -> List<Obstacle> {
  spells.flat_map(((obstacle, slots)) => List.filled(slots, obstacle))
}

// What each slot is charged to, for a ship that starts to wait an hour before April ends.
fn charges(stops: [Obstacle]) -> List<Obstacle> {
  var caller = Call { ship: ship(:boxes, :box_quay) }, charged = List<Obstacle>()
  seabed = Seabed.inherited()
  for index, obstacle in stops {
    missed = Passage { ship: caller.ship, way: :inbound, start: month - hour + index * slot }
    caller.reasons[missed.start] = obstacle
    charged.push(ledger.obstacle_of(caller.wait(missed, seabed)))
  }

  charged
}

// The rule in NOTES.md, worked out by looking back over her wait.
fn fair_charges(stops: [Obstacle]) -> List<Obstacle> {
  var charged = List<Obstacle>()
  for index, obstacle in stops {
    blamed = charged.last() else obstacle
    is_recent = stops[..index + 1].last_items(13 * hour / slot).has(blamed)
    keeps_blame = blamed is :mud | :wind | :tugs and obstacle is :mud | :tide and is_recent
    charged.push(if keeps_blame { blamed } else { obstacle })
  }

  charged
}

test "each slot is charged fairly, whatever is in her way and for however long" (spells: Spells) {
  stops = slot_by_slot(spells)
  expect charges(stops) == fair_charges(stops)
}

test "tugs, wind and mud each keep the blame for 13 hours from when they last stopped her" {
  cause = each(Obstacle.tugs, :wind, :mud)
  expect charges(slot_by_slot([(cause, 1), (:tide, 70), (cause, 2), (:tide, 100)]))
    == slot_by_slot([(cause, 72), (cause, 78), (:tide, 23)])
}

test "when the blame runs out, it's as if she had only just begun to wait" {
  expect charges(slot_by_slot([(:tugs, 1), (:mud, 77), (:tide, 5), (:mud, 1), (:tide, 5)]))
    == slot_by_slot([(:tugs, 78), (:tide, 5), (:mud, 6)])
}
