// The top of the screen: the clock, tide, wind and purse, and any word about saving.
import extra/tui { Frame }
import ../app { App }
import ../calendar
import ../save_status { Notice }
import ../tide
import ./paint { bold, ink }

pub fn draw(edit frame: Frame, state: App) {
  now = state.game.harbor.now
  paint.fill_row(edit frame, 0, paint.panel)
  frame.put(1, 0, calendar.date_and_time(now).pad_start(12), bold(paint.bright, paint.panel))
  mark = if state.is_running() { state.speed.mark } else { "paused" }
  frame.put(14, 0, mark, ink(paint.plain, paint.panel))

  trend = if tide.is_rising(now) { "↑" } else { "↓" }
  frame.put(22, 0, "Tide {tide.meters(tide.height(now))} m {trend}", ink(paint.water, paint.panel))
  wind = state.game.harbor.diary.weather.wind(now)
  frame.put(36, 0, "Wind {wind.from.mark} {wind.knots} kn", ink(paint.plain, paint.panel))

  purse = state.game.harbor.ledger.purse()
  style = bold(if purse < 0 { paint.alarm } else { paint.open }, paint.panel)
  frame.put(frame.columns - 13, 0, paint.money(purse).pad_start(12), style)
}

// A reason is too long for the header. Its row is blank on every page but the harbor's.
pub fn draw_notice(edit frame: Frame, notice: Notice) {
  match notice {
    :saving => frame.put(54, 0, "Saving…", ink(paint.plain, paint.panel))
    :saved => frame.put(54, 0, "Saved", bold(paint.open, paint.panel))
    :failed(reason) => frame.put(1, 3, " Can't save: {reason}. ", bold(paint.night, paint.alarm))
  }
}
