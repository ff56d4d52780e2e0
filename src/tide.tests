import ./calendar { day, month }

fn highest_on(date: Int) -> Int {
  List.filled_by(day, minute => height(date * day + minute)).max() else panic("a day has minutes")
}

test "spring tides reach 4 m, and neaps a week later only about 3 m" {
  expect highest_on(2) >= 398
  expect 300 <= highest_on(9) <= 305
  expect highest_on(17) >= 398
}

test "there are two tides a day, less one a fortnight" {
  var floods = 0
  for minute in 0..month {
    if height(minute) < 200 and height(minute + 1) >= 200 { floods += 1 }
  }

  expect floods == 58
}

test "the water never jumps" (minute: i32) {
  expect (height(Int(minute) + 1) - height(minute)).abs() <= 3
}

expect is_rising(0)
expect meters(248) == "2.5" and meters(0) == "0.0" and meters(996) == "10.0"
