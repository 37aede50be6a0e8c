// A time that one actor is booked in the booth.

pub type Minutes = Int where 1 <= it <= 720, "Enter from 1 to 720 minutes."
pub type Place = Text where it.char_count() <= 200, "Keep the place to 200 characters."

// All that the producer enters.
pub data Booking { starts: Moment, minutes: Minutes = 60, place: Place = "" }

pub fn Booking.ends(self) -> Moment { @starts + 1m * @minutes }

// `finished_at` is there if the producer ended it early.
pub data Session { actor_id: Text, booking: Booking, finished_at: Moment? = none }

pub type Phase = upcoming | under_way | over

pub fn Session.ends(self) -> Moment { @finished_at else @booking.ends() }

pub fn Session.phase(self, now: Moment) -> Phase {
  if now >= @ends() { :over } else if now >= @booking.starts { :under_way } else { :upcoming }
}

// One session may start just as another ends.
pub fn Session.overlaps(self, other: Session) -> Bool {
  @booking.starts < other.ends() and other.booking.starts < @ends()
}
