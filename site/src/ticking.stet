// What the producer's presses do to a session's recordings, and what they're asked first.
import calls { Seen }
import widgets/dialog
import widgets/toasts
import ../../share/lengths { length_text }
import ../../src/saved/line { Reading }
import ../../src/ticks { Question }

// Ticks the line as it's shown, unless it has changed lately. Then it returns what to ask instead.
pub fn tick_line(session_id: Text, number: Int, shown: Reading) -> Question? {
  claim before Server.ticks.tick(ticked_in, ticked, _) {
    Server.ticks.question(ticked_in, ticked) returned none
  }

  question = await Server.ticks.question(session_id, number)
  if question is none { await tick_version(session_id, number, shown) }
  question
}

pub fn tick_version(session_id: Text, number: Int, heard: Reading) {
  // allow(unchecked-edit): a line that has changed is asked about, so `heard` is meant as it is.
  if await Server.ticks.tick(session_id, number, Seen.of(heard)) is :outdated {
    toasts.show(
      "That was an old version of line {number}, so it doesn't count as recorded.",
      kind: :warning,
      duration: 15s,
    )
  }
}

// For a row under "No longer needed". Unlike `tick_version`, this gives no warning of an old
// version, since the row has already said so.
pub fn tick_superseded(session_id: Text, number: Int, heard: Seen<Reading>) {
  _ = await Server.ticks.tick(session_id, number, heard)
}

// `is_over_limit` says that more has been shouted in the session than the actor's limit now allows.
pub fn untick(session_id: Text, number: Int, recorded: Reading, seconds: Int, is_over_limit: Bool) {
  if await dialog.confirm(
    "Untick line {number}?",
    detail: what_unticking_does(recorded, seconds, is_over_limit),
    accept: "Untick it",
    is_destructive: true,
  ) {
    await Server.ticks.untick(session_id, number, recorded)
  }
}

fn what_unticking_does(recorded: Reading, seconds: Int, is_over_limit: Bool) -> Text {
  removal = "This removes the recording of “{recorded.wording}”"
  if not recorded.is_shouted { return "{removal}." }
  refund = "{removal}, and gives back {length_text(seconds)} of shouting."
  if not is_over_limit { return refund }
  "{refund} The session is over the actor's present limit, so the shout may not fit again."
}
