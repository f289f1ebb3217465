// How the screens put times and numbers into words.
import locale
import unicode
import /share/points { Hundredths, in_figures }
import /src/mark { MarkState }
import /src/piece { Status }

fn year_of(at: Moment) -> Int? { locale.local_date(at)?.year }

var this_year = year_of(Clock.now())

// This looks on each minute, since one long timer would be late after the device has slept.
task follow_year {
  loop {
    await sleep(1m - Duration.from_ms(Clock.now().ms() % 60_000))
    @this_year = year_of(Clock.now())
  }
}

// Gives "Fri, Mar 5", or "Sun, Mar 12, 2028" if it's in another year, in the reader's time zone.
pub fn day(at: Moment) -> Text {
  date = locale.moment_date(at, if year_of(at) == @this_year { :month_and_day } else { :medium })
  "{locale.moment_date(at, :short_weekday)}, {date}"
}

// Gives "Fri, Mar 5, 5:00 PM".
pub fn when(at: Moment) -> Text { "{day(at)}, {locale.moment_time(at)}" }

// Gives "2 days" or "1 day and 3 hours". A day is 24 hours, as a late day is.
pub fn length(time: Duration) -> Text {
  minutes = time.ms() / 60_000
  if minutes == 0 { return "less than a minute" }
  units = [(minutes / 60 / 24, "day"), (minutes / 60 % 24, "hour"), (minutes % 60, "minute")]
  locale.list(
    units.filter(((count, _)) => count > 0).map(((count, unit)) => count.with_noun(unit, "{unit}s"))
  )
}

// Gives "4 words, 18 characters". Writing that has no spaces is only measured by its characters.
pub fn word_count(text: Str) -> Text {
  words = unicode.words(text).size.with_noun("word", "words")
  "{words}, {text.char_count().with_noun("character", "characters")}"
}

pub table status(given: Status) -> Str {
  :open      => "Still due"
  :handed_in => "Handed in"
  :missed    => "Missed"
}

pub table mark_state(given: MarkState) -> Str {
  :not_marked => "Not marked"
  :outdated   => "Outdated"
  :marked     => "Marked"
  :returned   => "Returned"
}

// Gives "17.5 / 20".
pub fn score(earned: Hundredths, out_of: Int) -> Text { "{in_figures(earned)} / {out_of}" }
