import time

// Days are counted from the player's first, which is 1 July 1721.
pub type Day = Int where 0 <= it

pub const days_per_week = 7

fn date(day: Day) -> time.Date {
  first = time.Date.of(1721, 7, 1) else panic("that's a date")
  first.plus_days(day) else panic("a game is over within a few years")
}

pub fn month(day: Day) -> time.Month { date(day).month }
fn month_name(day: Day) -> Str { time.month_names[month(day) - 1] }
pub fn first_of_month(day: Day) -> Day { day + 1 - date(day).day }
pub fn is_last_of_month(day: Day) -> Bool { date(day + 1).day == 1 }

pub fn long_text(day: Day) -> Text { "{date(day).day} {month_name(day)} {date(day).year}" }
pub fn text(day: Day) -> Text { "{date(day).day} {month_name(day)[..3]}" }

expect long_text(0) == "1 July 1721" and long_text(184) == "1 January 1722"
expect text(30) == "31 Jul" and is_last_of_month(30) and first_of_month(30) == 0
expect text(31) == "1 Aug" and not is_last_of_month(31) and first_of_month(31) == 31
