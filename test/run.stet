// Types into the built program, and checks what it draws.
//
// Keep this to starting, a key or two and quitting. Test whole screens with a ui.Session.
import ./terminal { Terminal }

fn main() {
  var first = Terminal.new()
  first.wait_for("THREE TUGS")
  first.press("\r", "1 Apr 01:")
  first.press("\t\x1b[C4", "The Bar 7.5")
  first.press("r", "Report for April, so far")
  first.quit()

  var second = Terminal.new()
  second.wait_for("The Bar 7.5")
  second.press("p", "deepest first")
  second.close_window()

  var third = Terminal.new()
  third.wait_for("deepest first")
  third.quit()
}
