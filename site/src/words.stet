// How the screens put times and numbers into words.
import locale

// Gives "Fri, Mar 5, 5:00 PM", in the reader's time zone.
pub fn when(at: Moment) -> Text {
  weekday = locale.moment_date(at, :short_weekday)
  "{weekday}, {locale.moment_date(at, :month_and_day)}, {locale.moment_time(at)}"
}

pub fn word_count(text: Str) -> Text { text.words().list().size.with_noun("word", "words") }
