// The game's clock. It counts minutes from the start of a year that has twelve months of 30 days.

// The upper limit is far past the end of the year, and only keeps sums of times from overflowing.
pub type Minute = Int where 0 <= it <= 1_000_000_000

pub const hour = 60
pub const day = 24 * hour
pub const month = 30 * day
pub const year = 12 * month

// The year begins in spring, so that the gales come when the player has had some practice.
pub table Month | title: Str {
  april         | "April"
  may           | "May"
  june          | "June"
  july          | "July"
  august        | "August"
  september     | "September"
  october       | "October"
  november      | "November"
  december      | "December"
  january       | "January"
  february      | "February"
  march         | "March"
}

pub fn month_of(minute: Minute) -> Month { Month.all[minute % year / month] }

// For example, "3 Apr".
pub fn date(minute: Minute) -> Text {
  "{minute % month / day + 1} {month_of(minute).title.first_bytes(3)}"
}

// For example, "07:05".
pub fn time_of_day(minute: Minute) -> Text {
  "{(minute % day / hour).zero_pad(2)}:{(minute % hour).zero_pad(2)}"
}

// For example, "3 Apr 07:05".
pub fn date_and_time(minute: Minute) -> Text { "{date(minute)} {time_of_day(minute)}" }

expect date(0) == "1 Apr" and date(month - 1) == "30 Apr" and date(month) == "1 May"
expect date(year - 1) == "30 Mar" and date(year) == "1 Apr"
expect time_of_day(day + 7 * hour + 5) == "07:05"
expect date_and_time(2 * day + 7 * hour + 5) == "3 Apr 07:05"
