// Which instant a clock's time stands for. If the clock skips or repeats it, someone has to choose.
import json { Json }
import ./clock { Clock, Instant, Reading, Resolution }

// Which of two instants stands for a time that the clock skips or repeats.
pub type Pick = earlier | later

// A pick, with the question that it answered: the time that was planned, and what the anchor's
// clock made of that time.
pub data Choice { planned: Reading, offered: Resolution, pick: Pick }

// What the anchor's clock should read when one meeting begins, with any choice that was made for
// it.
pub data Target { reading: Reading, choice: Choice? = none }

// When one meeting begins, or why it doesn't.
pub type Timing = at(Instant) | undecided | called_off

pub Pick is Json
pub Choice is Json
pub Target is Json

// This is none if there's a choice to make, and it hasn't been made.
pub fn settle(resolution: Resolution, pick: Pick?) -> Instant? {
  match resolution {
    :once(instant) => instant
    :repeated(earlier, later) | :skipped(earlier, later) => if (try pick) == :earlier {
      earlier
    } else {
      later
    }
  }
}

// At `instant` the clock shows what was typed, or else the time that was picked instead. Claims use
// this to check what `settle` works out, so neither may call the other.
pub spec fn shows_typed(clock: Clock, instant: Instant, typed: Reading, pick: Pick?) -> Bool {
  match clock.resolve(typed) {
    :once(_) => clock.read(instant) == typed
    :repeated(earlier, later) | :skipped(earlier, later) => instant
      == if pick == Pick.earlier { earlier } else { later }
  }
}

// Exactly this instant, even if the clock shows that time twice.
pub fn Target.at(instant: Instant, clock: Clock) -> Target {
  claim result.reading == clock.read(instant) and result.timing(clock) == :at(instant)

  reading = clock.read(instant)
  :repeated(earlier, _) = clock.resolve(reading) else return Target { reading }
  Target.chosen(reading, clock, if instant == earlier { :earlier } else { :later })
}

pub fn Target.chosen(reading: Reading, clock: Clock, pick: Pick) -> Target {
  Target { reading, choice: Choice { planned: reading, offered: clock.resolve(reading), pick } }
}

// A choice only counts for the question that it answered, and an edited clock may ask another.
pub fn Target.pick(self, clock: Clock) -> Pick? {
  choice = try @choice
  if choice.planned != @reading or choice.offered != clock.resolve(@reading) { return none }
  choice.pick
}

// `clock` is the anchor's.
pub fn Target.timing(self, clock: Clock) -> Timing {
  spec offered = clock.resolve(@reading)
  spec is_earlier = @choice == Choice { planned: @reading, offered, pick: :earlier }
  spec is_later = @choice == Choice { planned: @reading, offered, pick: :later }

  // A meeting keeps its local time, unless that doesn't exist and someone has chosen another.
  claim if result is :at(instant) {
    clock.read(instant) == @reading or (offered is :skipped(_, _) and (is_earlier or is_later))
  }

  // A choice that has been made between these very instants is the one that's followed.
  claim if result is :at(instant)
      and offered is (:repeated(earlier, later) | :skipped(earlier, later)) {
    (is_earlier and instant == earlier) or (is_later and instant == later)
  }

  // A skipped or repeated time is never guessed at, and nothing else is asked about.
  claim (result is :undecided) == (offered is not :once(_) and not is_earlier and not is_later)
  claim result is not :called_off

  :at(settle(clock.resolve(@reading), @pick(clock)) else return :undecided)
}
