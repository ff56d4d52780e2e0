// The tide at the harbor's mouth, in centimeters above the lowest tide.
//
// It's the sum of the moon's wave and the sun's. They drift in and out of step, which gives big
// spring tides and small neap tides, about a week apart.
import math { tau }

pub const highest = 400
pub type Height = Int where 0 <= it <= highest

const moon_period = 745
const sun_period = 720

// The year opens on a rising tide, two days before springs.
const moon_head_start = 545
const sun_head_start = 430

// Returns the height at each minute of one period, starting from the crest.
fn wave(period: Int, range: Int) -> List<Int> {
  List.filled_by(period, minute => {
    height = F64(range) * (1.0 + (tau * F64(minute) / F64(period)).cos()) / 2.0
    height.round().to_int() else panic("a wave's height is finite")
  })
}

const moon_wave: List<Int> = wave(moon_period, 300)
const sun_wave: List<Int> = wave(sun_period, 100)

// `minute` may be negative, since the inner harbor has the tide that the mouth had a while ago.
pub fn height(minute: Int) -> Height {
  moon = moon_wave[(minute.floor_mod(moon_period) + moon_head_start) % moon_period]
  sun = sun_wave[(minute.floor_mod(sun_period) + sun_head_start) % sun_period]
  moon + sun
}

pub fn is_rising(minute: Int) -> Bool { height(minute + 10) > height(minute - 10) }

// For example, "2.5" for 248 cm.
pub fn meters(centimeters: Size) -> Text {
  tenths = (centimeters + 5) / 10
  "{tenths / 10}.{tenths % 10}"
}
