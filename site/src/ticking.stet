// What the producer's presses do to a session's recordings, and what they're asked first.
import widgets/dialog
import ../../share/lengths { length_text }
import ../../src/saved/line { Reading }
import ../../src/ticks

// `is_over_limit` says that more has been shouted in the session than the actor's limit now allows.
pub fn untick(session_id: Text, number: Int, recorded: Reading, seconds: Int, is_over_limit: Bool) {
  if await dialog.confirm(
    "Untick line {number}?",
    detail: what_unticking_does(recorded, seconds, is_over_limit),
    accept: "Untick it",
    is_destructive: true,
  ) {
    await Server.ticks.untick(session_id, number, recorded)
  }
}

fn what_unticking_does(recorded: Reading, seconds: Int, is_over_limit: Bool) -> Text {
  removal = "This removes the recording of “{recorded.wording}”"
  if not recorded.is_shouted { return "{removal}." }
  refund = "{removal}, and gives back {length_text(seconds)} of shouting."
  if not is_over_limit { return refund }
  "{refund} The session is over the actor's present limit, so the shout may not fit again."
}
