// The state of the interface, and what the player can do to it.
import ./calendar { month }
import ./fairway { Berth, Channel, Depth }
import ./game { Game, Order }
import ./history { History }
import ./pace { Speed }
import ./priority { Policy }
import ./save { Save }
import ./save_status { Purpose, SaveStatus }
import ./saver { Saver }
import ./ships { Ship }
import ./tugs { Station, TugId }

pub table Tab | title: Str {
  ships       | "Ships"
  channels    | "Channels"
  tugs        | "Tugs"
}

// The ship that the tide table is worked out for.
pub data Query { depth: Depth, berth: Berth }

// A report is known by the number of months before its own.
pub type Page = help | harbor | report(Size) | tides(Query) | replacing(new_seed: Int)

// What the player has been asked, and has yet to answer.
pub type Question = quit | quit_anyway | go_back(Size) | turn_away(Ship)

// Why an order wasn't given.
pub type Refusal = too_late | tug_has_set_off | would_shut_in(Ship)

pub data App {
  game: Game,
  speed: Speed = :steady,
  is_paused: Bool = false,
  question: Question? = none,
  saving: SaveStatus = SaveStatus.new(),
  // The refusal that the screen is showing, and how many there have been.
  refusal: Refusal? = none,
  times_refused: Size = 0,
  page: Page = :help,
  tab: Tab = :ships,
  selected_channel: Channel = :bar,
  selected_tug: TugId = 0,
  // This is a ship's id, so that the selection stays on her when others leave the list.
  selected_ship: Size = 0,
}

pub fn App.new(seed: Int) -> App { App { game: Game.new(seed) } }

// If a new game was asked for, it first asks whether that should replace this one.
pub fn App.resuming(take game: Game, speed: Speed, new_seed: Int?) -> App {
  var resumed = App { game, speed, is_paused: true }
  if new_seed is some(seed) { resumed.page = :replacing(seed) } else { resumed.open_game() }
  resumed
}

pub fn App.open_game(edit self) {
  @page = if @game.is_over() { :report(@game.harbor.ledger.closed.size - 1) } else { :harbor }
}

fn App.to_save(self) -> Save { Save.new(History.of(@game), @speed) }

// A player who leaves without saying whether to replace the saved game leaves the file untouched.
pub fn App.parting_save(self) -> Save? {
  if @page is :replacing(_) { none } else { @to_save() }
}

// This returns at once, and the save is written in the background.
pub fn App.save(edit self, purpose: Purpose) {
  Saver.request(@to_save())
  @saving.begin(purpose)
}

// The view quits once the save is done.
pub fn App.save_and_quit(edit self) {
  @question = none
  @save(:quitting)
}

// Time stands still on every page but the harbor's.
pub fn App.is_running(self) -> Bool {
  @page is :harbor and not @is_paused and @question is none and not @saving.is_quitting()
}

// The clock stops exactly at the end of a month, for the report.
pub fn App.run_one_beat(edit self) {
  // allow(slow-guard): it looks at two months' books, once for each beat.
  @game.advance(@speed.minutes_per_beat)
  if @game.harbor.now % month == 0 {
    @page = :report(@game.harbor.ledger.closed.size - 1)
    @save(:automatic)
  }
}

// Shows an earlier or a later report, if there's one.
pub fn App.turn_report(edit self, months: Int) {
  :report(index) = @page else return
  latest = @game.harbor.ledger.closed.size - if @game.is_over() { 1 } else { 0 }
  if 0 <= index + months <= latest { @page = :report(index + months) }
}

// The ships' ids go back too, so the selection starts again from the top.
pub fn App.go_back(edit self, index: Size) {
  @game.go_back(index)
  (@page, @question, @is_paused, @selected_ship) = (:harbor, none, true, 0)
  @save(:automatic)
}

pub fn App.set_speed(edit self, speed: Speed) { (@speed, @is_paused) = (speed, false) }

// The selected ship's place in the list. If she has left, it's the next ship's.
pub fn App.selected_call(self) -> Size? {
  calls = @game.harbor.calls
  calls.find_where(caller => caller.ship.id >= @selected_ship) else Size.of(calls.size - 1)
}

// The item some steps along from this one, going round from one end to the other.
fn cycled<T: Copy + Equal>(items: [T], item: T, steps: Int) -> T {
  index = items.find(item) else panic("it's one of the items")
  items[(index + steps).floor_mod(items.size)]
}

pub fn App.change_tab(edit self, steps: Int) { @tab = cycled(Tab.all, @tab, steps) }

pub fn App.move_selection(edit self, rows: Int) {
  match @tab {
    :ships => if @selected_call() is some(index) {
      ids = @game.harbor.calls.map(caller => caller.ship.id)
      @selected_ship = cycled(ids, ids[index], rows)
    }
    :channels => @selected_channel = cycled(Channel.all, @selected_channel, rows)
    :tugs => @selected_tug = (@selected_tug + rows).floor_mod(tugs.count)
  }
}

fn App.give(edit self, order: Order) {
  // allow(slow-guard): at most it plans for a few ships, once for each key.
  @game.give(order)
}

fn App.refuse(edit self, refusal: Refusal) {
  @refusal = refusal
  @times_refused += 1
}

// Gives the order that Right or Left stands for, on the selected row.
pub fn App.adjust(edit self, is_more: Bool) {
  match @tab {
    :ships => if @selected_call() is some(index) {
      (id, was) = (@game.harbor.calls[index].ship.id, @game.harbor.calls[index].priority)
      @give(:priority(id, if is_more { priority.raised(was) } else { priority.lowered(was) }))
    }
    :channels if is_more => @give(:deeper(@selected_channel))
    :channels => @give(:shallower(@selected_channel))
    :tugs => {
      was = @game.harbor.diary.fleet[@selected_tug].station
      station = cycled(Station.all, was, if is_more { 1 } else { -1 })
      match @game.harbor.shut_in_by(@selected_tug, station) {
        some(ship) => @refuse(:would_shut_in(ship))
        none => @give(:station(@selected_tug, station))
      }
    }
  }
}

pub fn App.ask_to_turn_away(edit self) {
  ship = @game.harbor.calls[@selected_call() else return].ship
  if @game.allows(:turn_away(ship.id)) {
    @question = :turn_away(ship)
  } else if @game.harbor.stage(ship) is :expected | :anchored {
    @refuse(:tug_has_set_off)
  } else {
    @refuse(:too_late)
  }
}

// The clock has stood still since the question was asked, so it can't have become too late.
pub fn App.turn_away(edit self, ship: Ship) {
  @give(:turn_away(ship.id))
  @question = none
}

pub fn App.hurry_order(edit self) { @give(:hurry(@selected_channel)) }

pub fn App.next_policy(edit self) { @give(:policy(cycled(Policy.all, @game.harbor.policy, 1))) }

// The tide table opens on the selected ship, if there's one.
pub fn App.open_tide_table(edit self) {
  @page = :tides(
    if @selected_call() is some(index) {
      ship = @game.harbor.calls[index].ship
      Query { depth: ship.depth, berth: ship.berth }
    } else {
      Query { depth: 900, berth: :ore_jetty }
    }
  )
}

pub fn App.change_query(edit self, centimeters: Int = 0, berths: Int = 0) {
  :tides(query) = @page else return
  depth = Depth.of(query.depth + centimeters) else return
  @page = :tides(Query { depth, berth: cycled(Berth.all, query.berth, berths) })
}
