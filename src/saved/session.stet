// A time that one actor is booked in the booth, and what they recorded in it.
import ./line { Details, Line, Reading }

pub type Minutes = Int where 1 <= it <= 720, "Enter from 1 to 720 minutes."
pub type Place = Text where it.char_count() <= 200, "Keep the place to 200 characters."

// All that the producer enters.
pub data Booking { starts: Moment, minutes: Minutes = 60, place: Place = "" }

pub fn Booking.ends(self) -> Moment { @starts + 1m * @minutes }

// A tick. It has a copy of the line as it was read, so a rewrite can't change what it stands for,
// or how much of the session's shouting it used.
pub data Recording { number: Int, details: Details }

pub fn Recording.is_of(self, number: Int, reading: Reading) -> Bool {
  @number == number and @details.reading() == reading
}

// `finished_at` is there if the producer ended it early.
pub data Session {
  actor_id: Text,
  booking: Booking,
  finished_at: Moment? = none,
  recordings: List<Recording> = [],
}

pub type Phase = upcoming | under_way | over

pub fn Session.ends(self) -> Moment { @finished_at else @booking.ends() }

pub fn Session.phase(self, now: Moment) -> Phase {
  if now >= @ends() { :over } else if now >= @booking.starts { :under_way } else { :upcoming }
}

// One session may start just as another ends.
pub fn Session.overlaps(self, other: Session) -> Bool {
  @booking.starts < other.ends() and other.booking.starts < @ends()
}

pub fn Session.recorded_seconds(self) -> Int { @recordings.sum(it => it.details.seconds) }

pub fn Session.shouted_seconds(self) -> Int {
  // The rules and the planner all rest on this, so only its own claim would notice a mistake in it.
  claim result == @recordings.filter(it => it.details.is_shouted).sum(it => it.details.seconds)

  @recordings.sum(it => it.details.shouted_seconds())
}

pub fn Session.has_recorded(self, number: Int, reading: Reading) -> Bool {
  @recordings.any(it => it.is_of(number, reading))
}

// Whether the line had been written this way by the session's end.
pub fn Session.could_have_heard(self, line: Line, reading: Reading) -> Bool {
  line.revisions().any(revision => revision.details.reading() == reading and revision.at <= @ends())
}
