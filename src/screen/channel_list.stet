// The list of channels, each with a picture of its mud and its dredging order.
import extra/tui { Frame }
import ../app { App }
import ../calendar
import ../dredger { Order }
import ../fairway { Channel, Depth }
import ../harbor { Harbor }
import ../tide { meters }
import ./chart
import ./paint { bold, ink }

pub const heading = "  Channel     Depth Silts  Order"

// The gauge runs from 4 m to 10 m, at 20 cm to a column.
const gauge_top = 400
const gauge_step = 20
const gauge_columns = 30

pub const scale = "4m   5m   6m   7m   8m   9m    Cost"

// Water, then the mud that's ordered dug, then the rest of the mud, and then rock.
fn draw_gauge(edit frame: Frame, row: Int, channel: Channel, depth: Size, target: Depth?) {
  for column in 0..gauge_columns {
    level = gauge_top + gauge_step * column + gauge_step / 2
    (glyph, color) = if level <= depth {
      ("~", paint.water)
    } else if target is some(ordered) and level <= ordered {
      ("▒", paint.tug)
    } else if level <= channel.rock {
      ("▆", paint.mud)
    } else {
      ("#", paint.faint)
    }

    frame.put(chart.left + column, row, glyph, ink(color))
  }
}

pub fn draw(edit frame: Frame, state: App) {
  harbor = state.game.harbor
  for row, channel in Channel.all {
    background = paint.start_row(edit frame, row, chart.left - 1, channel == state.selected_channel)
    depth = harbor.diary.seabed.least_depth(channel, harbor.now)
    frame.put(3, row, channel.title, bold(paint.plain, background))
    frame.put(16, row, "{meters(depth)}m", ink(paint.water, background))
    frame.put(21, row, "{meters(calendar.month / channel.silting)}/mo", ink(paint.mud, background))

    order = harbor.dredger.order_for(channel)
    draw_gauge(edit frame, row, channel, depth, order?.target)
    if order is some(given) {
      turn = 1 + (harbor.dredger.orders.find(given) else panic("it's one of her orders"))
      frame.put(28, row, "{meters(given.target)}m #{turn}", bold(paint.tug, background))
      cost = given.estimate(harbor.diary.seabed, harbor.now).cost
      frame.put(chart.left + gauge_columns + 1, row, paint.money(cost), ink(paint.plain))
    }
  }
}

fn quote(harbor: Harbor, order: Order) -> Text {
  estimate = order.estimate(harbor.diary.seabed, harbor.now)
  "{meters(order.target)}m takes {estimate.hours} h and about {paint.money(estimate.cost)}"
}

// A line about the selected channel's order, or about the one that Right would give.
pub fn detail(state: App) -> Text {
  (harbor, channel) = (state.game.harbor, state.selected_channel)
  if harbor.dredger.order_for(channel) is some(order) {
    return "Ordered: {quote(harbor, order)}. Enter puts it first."
  }

  target = dredger.first_target(channel, harbor.diary.seabed, harbor.now)
    else return "It's dug down to the rock."
  "Dredging to {quote(harbor, Order { channel, target })}. Press → to order it."
}
