// How long a meeting lasts, when its end has been typed as well as its start.
import ./calendar
import ./choice { Pick }
import ./clock { Clock, Instant, Jump, Reading }
import ./office { Length }
import ./words

// The length that a range gave, and what to say of the clock change that's behind it if there's
// one.
pub data TypedLength { minutes: Length, clock_note: Text? }

// Only a choice for a skipped or repeated time can put an end before its start.
pub type Refusal = too_long(start: Reading, end: Reading, minutes: Int) | not_after_start

pub fn Refusal.explain(self) -> Text {
  match self {
    :too_long(start, end, minutes) => "{words.reading_text(start)} {words.until_text(start, end)} is {words.length_text(minutes)}, which is longer than 8 hours."
    :not_after_start => "With that choice, the end isn't after the start."
  }
}

// The time that passes from `start` until `clock` reads `end`, even if it changes meanwhile. It's
// none if the end needs a pick, and none is given.
pub fn length_until(clock: Clock, start: Instant, end: Reading, pick: Pick?) -> Length? {
  spec resolution = clock.resolve(end)

  claim (succeeds and result is none) == (resolution is not :once(_) and pick is none)
  claim fails
    == (choice.settle(resolution, pick) is some(instant)
      and not (0 < instant.minutes - start.minutes <= 8 * 60))

  // The clock then shows the end that was typed, or else the time that was picked instead.
  claim if succeeds and result is some(length) {
    choice.shows_typed(clock, start.plus(length), end, pick)
  }

  instant = try choice.settle(clock.resolve(end), pick)
  minutes = instant.minutes - start.minutes
  if minutes <= 0 { fail Refusal.not_after_start }
  length =
    Length.of(minutes) else fail Refusal.too_long(clock.read(start), clock.read(instant), minutes)
  length
}

// The clock change that makes a range last `minutes`, if that isn't the gap between its two times.
// It's the nearest, since a choice for a skipped time can leave it just outside the meeting.
pub fn change_behind(clock: Clock, start: Reading, end: Reading, minutes: Int) -> Jump? {
  if minutes == end.minutes - start.minutes { return none }

  year = calendar.year_of(start.day())
  middle = (start.minutes + end.minutes) / 2
  (clock.jumps(year - 1) + clock.jumps(year) + clock.jumps(year + 1)).min_by(
    jump => (jump.from.minutes - middle).abs()
  )
}

// There's a change to name exactly when a range's length isn't the gap between its two times.
pub proof fn finds_a_change(
  clock: Clock,
  start: Reading,
  pick: Pick?,
  end: Reading,
  end_pick: Pick?,
) {
  claim if choice.settle(clock.resolve(start), pick) is some(instant)
      and length_until(clock, instant, end, end_pick) returns some(length)
      and change_behind(clock, start, end, length) returns change {
    (change is none) == (length == end.minutes - start.minutes)
  }
}
