// How the screens put times and numbers into words.
import locale
import /src/piece { Status }

// Gives "Fri, Mar 5", in the reader's time zone.
pub fn day(at: Moment) -> Text {
  "{locale.moment_date(at, :short_weekday)}, {locale.moment_date(at, :month_and_day)}"
}

// Gives "Fri, Mar 5, 5:00 PM".
pub fn when(at: Moment) -> Text { "{day(at)}, {locale.moment_time(at)}" }

pub fn word_count(text: Str) -> Text { text.words().list().size.with_noun("word", "words") }

pub table status(given: Status) -> Str {
  :open      => "Still due"
  :handed_in => "Handed in"
  :missed    => "Missed"
}
