// A time that one actor is booked in the booth, and what they recorded in it.
//
// The code and the claims elsewhere both call these methods, so only their own claims would notice
// a mistake in one.
import ./line { Details, Line, Reading }

pub type Minutes = Int where 1 <= it <= 720, "Enter from 1 to 720 minutes."
pub type Place = Text where it.char_count() <= 200, "Keep the place to 200 characters."

// All that the producer enters.
pub data Booking { starts: Moment, minutes: Minutes = 60, place: Place = "" }

pub fn Booking.ends(self) -> Moment {
  // A Moment stops at 2^59 microseconds, which is some 18,000 years from now.
  claim result.micros() == min(@starts.micros() + @minutes * 60_000_000, 1 << 59)

  @starts + 1m * @minutes
}

// A tick. It has a copy of the line as it was read, so a rewrite can't change what it stands for,
// or how much of the session's shouting it used. That's Frozen, as a line's versions are.
pub data Recording { number: Int, details: Frozen<Details> }

pub fn Recording.is_of(self, number: Int, reading: Reading) -> Bool {
  claim result
    == (@number == number
      and @details.wording == reading.wording
      and @details.actor_id == reading.actor_id
      and @details.is_shouted == reading.is_shouted)

  @number == number and @details.reading() == reading
}

// `finished_at` is there if the producer ended it early.
pub data Session {
  actor_id: Text,
  booking: Booking,
  finished_at: Moment? = none,
  recordings: List<Recording> = [],
}

pub type Phase = upcoming | under_way | over

pub fn Session.ends(self) -> Moment {
  claim if @finished_at is some(early) { result == early } else { result == @booking.ends() }

  @finished_at else @booking.ends()
}

pub fn Session.phase(self, now: Moment) -> Phase {
  claim (result is :over) == (@ends() <= now)
  claim (result is :under_way) == (@booking.starts <= now < @ends())

  if now >= @ends() { :over } else if now >= @booking.starts { :under_way } else { :upcoming }
}

// One session may start just as another ends.
pub fn Session.overlaps(self, other: Session) -> Bool {
  // Two sessions that both take some time overlap exactly when they're under way at one moment.
  claim every now: Moment {
    if @phase(now) is :under_way and other.phase(now) is :under_way { result }
  }

  claim if result and @booking.starts < @ends() and other.booking.starts < other.ends() {
    later_start = max(@booking.starts, other.booking.starts)
    @phase(later_start) is :under_way and other.phase(later_start) is :under_way
  }

  @booking.starts < other.ends() and other.booking.starts < @ends()
}

pub fn Session.recorded_seconds(self) -> Int {
  claim result
    == @shouted_seconds()
      + @recordings.filter(it => not it.details.is_shouted).sum(it => it.details.seconds)

  @recordings.sum(it => it.details.seconds)
}

pub fn Session.shouted_seconds(self) -> Int {
  claim result == @recordings.filter(it => it.details.is_shouted).sum(it => it.details.seconds)

  @recordings.sum(it => it.details.shouted_seconds())
}

pub fn Session.has_recorded(self, number: Int, reading: Reading) -> Bool {
  claim result == (@recordings.count(it => it.is_of(number, reading)) > 0)

  @recordings.any(it => it.is_of(number, reading))
}

// A list may have been printed or learned the day before.
const lately = 24h

// Whether the line was cut over a day before the session's start.
pub fn Session.is_long_after_cut(self, line: Line) -> Bool {
  cut_at = line.cut_at else return line.is_cut
  cut_at < @booking.starts - lately
}

// Whether the line read this way at some time from a day before the session's start to its end.
pub fn Session.could_have_heard(self, line: Line, reading: Reading) -> Bool {
  claim result == any i, revision in line.earlier.value + [line.current.value] {
    revision.details.reading() == reading
      and revision.at <= @ends()
      and if (line.earlier.value + [line.current.value]).get(i + 1) is some(next) {
        next.at > @booking.starts - 24h
      }
  }

  revisions = line.revisions()
  for i, revision in revisions {
    is_long_gone = i + 1 < revisions.size and revisions[i + 1].at <= @booking.starts - lately
    if revision.details.reading() == reading and revision.at <= @ends() and not is_long_gone {
      return true
    }
  }

  false
}
