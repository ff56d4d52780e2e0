// How the latest save is going, as the player knows it, and what's to follow it.
import ./saver { Progress }

// Why a save is made. One that's automatic only shows on the screen if it fails.
pub type Purpose = automatic | asked_for | quitting

// What the top of the screen says. It can outlast its own save, and stay through the next one.
pub type Notice = saving | saved | failed(reason: Text)

// What the game has to do, now that a save has got this far.
pub type Sequel = carry_on | quit | ask_to_quit_anyway

pub type SaveStatus {
  // The purpose of the latest save, or none once that's over.
  under_way: Purpose? = none,
  pub readonly notice: Notice? = none,
}

pub fn SaveStatus.new() -> SaveStatus { SaveStatus {} }

pub fn SaveStatus.is_under_way(self) -> Bool { @under_way is not none }

pub fn SaveStatus.is_quitting(self) -> Bool { @under_way is some(:quitting) }

pub fn SaveStatus.begin(edit self, purpose: Purpose) {
  @under_way = purpose
  if purpose is :asked_for { @notice = :saving }
}

// The save goes on, but the game won't quit after it.
pub fn SaveStatus.call_off_quitting(edit self) {
  require @is_quitting()

  @under_way = :automatic
}

pub fn SaveStatus.follow(edit self, progress: Progress) -> Sequel {
  @notice = match progress {
    :under_way => return :carry_on
    :done => if @notice is some(:saving) { :saved } else { none }
    :failed(reason) => :failed(reason)
  }

  // It goes on quitting, so that the clock doesn't start again in the last frame.
  if @is_quitting() and progress is :done { return :quit }
  if @under_way.take() is some(:quitting) { :ask_to_quit_anyway } else { :carry_on }
}

pub fn SaveStatus.clear_notice(edit self) { @notice = none }
