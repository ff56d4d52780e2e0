// The lower half of the screen: the tide, and below it one of the lists.
import extra/tui { Frame }
import ../app { App, Tab }
import ./channel_list
import ./chart
import ./paint { bold, ink }
import ./ship_list
import ./tug_list

fn draw_tabs(edit frame: Frame, open: Tab) {
  var column = 1
  for tab in Tab.all {
    if tab == open {
      frame.put(column, 0, "[{tab.title}]", bold(paint.night, paint.plain))
    } else {
      frame.put(column, 0, " {tab.title} ", ink(paint.faint))
    }

    column += tab.title.size + 3
  }
}

fn dredger_status(state: App) -> Text {
  orders = state.game.harbor.dredger.orders
  order = orders.first() else return "idle"
  if orders.size == 1 {
    order.channel.title
  } else {
    "{order.channel.title}, then {orders.size - 1} more"
  }
}

pub fn draw(edit frame: Frame, state: App) {
  draw_tabs(edit frame, state.tab)
  frame.put(1, 1, "Pilot: {state.game.harbor.policy.title}", ink(paint.plain))
  frame.put(1, 2, "Dredger: {dredger_status(state)}", ink(paint.plain))

  heading_row = (frame.rows / 4).clamp(3, 6)
  paint.fill_row(edit frame, heading_row, paint.panel)
  chart.draw_tide(edit frame, heading_row, state.game.harbor.now)

  var list = paint.blank_frame(frame.columns, frame.rows - heading_row - 2)
  (heading, detail) = match state.tab {
    :ships => {
      ship_list.draw(edit list, state)
      (ship_list.heading, ship_list.detail(state))
    }
    :channels => {
      channel_list.draw(edit list, state)
      paint.fill_row(edit frame, heading_row, paint.panel)
      frame.put(chart.left, heading_row, channel_list.scale, ink(paint.faint, paint.panel))
      (channel_list.heading, channel_list.detail(state))
    }
    :tugs => {
      tug_list.draw(edit list, state)
      (tug_list.heading, tug_list.detail(state))
    }
  }

  frame.put(1, heading_row, heading, ink(paint.faint, paint.panel))
  frame.put_frame(0, heading_row + 1, list)
  frame.put(1, frame.rows - 1, detail, ink(paint.bright))
}
