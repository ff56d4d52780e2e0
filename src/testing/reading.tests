// Reads things off the text of a screen.

pub fn line_with(screen: Str, words: Str) -> Text {
  screen.lines().first_where(line => line.contains(words)) else panic("no {words} in\n{screen}")
}

// What follows a title on the screen, such as a sum of money or a count of hours.
pub fn figure(screen: Str, title: Str) -> Text {
  screen.cut_text("{title}  ").1?.words().first() else panic("no {title} in\n{screen}")
}

pub fn figures(screen: Str, titles: [Str]) -> List<Text> {
  titles.map(title => figure(screen, title))
}

// The titles of a report's five causes of delay.
pub const causes: [Str; 5] = ["Mud", "Berths", "Busy tugs", "Low tide", "Wind"]
