// A line of the script, with every version of it that has been saved.

pub type Label = Text where it.char_count() <= 100, "Keep this to 100 characters."
pub type Direction = Text where it.char_count() <= 500, "Keep the direction to 500 characters."

pub type Wording = Text
  where not it.is_blank() and it.char_count() <= 2_000, "Enter a line of up to 2,000 characters."

// How long a line is expected to take in the booth.
pub type Seconds = Int where 1 <= it <= 3_600, "Enter from 1 to 3,600 seconds."

// The game's own name for a line.
pub type LineId = Text
  where 1 <= it.size <= 64
      and it.bytes.all(c => c is 'a'..='z' | 'A'..='Z' | '0'..='9' | '_' | '-' | '.'),
    "Enter up to 64 letters, digits, underscores, hyphens and periods, with no accents or spaces."

// Two IDs are the same if their keys are.
pub fn id_key(id: Str) -> Text { id.lower_ascii() }

// All that a version of a line holds.
pub data Details {
  actor_id: Text,
  wording: Wording,
  seconds: Seconds,
  is_shouted: Bool = false,
  scene: Label = "",
  character: Label = "",
  direction: Direction = "",
}

// What can be heard in a recording. A change to any of this calls for a new one, and a change to a
// line's other details doesn't.
pub data Reading { actor_id: Text, wording: Text, is_shouted: Bool }

pub fn Details.reading(self) -> Reading {
  claim result.actor_id == @actor_id and result.wording == @wording
  claim result.is_shouted == @is_shouted

  Reading { actor_id: @actor_id, wording: @wording, is_shouted: @is_shouted }
}

pub fn Details.shouted_seconds(self) -> Int {
  if @is_shouted { @seconds } else { 0 }
}

// About how many bytes it takes to save this as a version. The 100 are for all that isn't words.
pub fn Details.saved_bytes(self) -> Int {
  @wording.size + @scene.size + @character.size + @direction.size + 100
}

pub data Revision { details: Details, author_id: Text, at: Moment }

// A line is cut and never removed, since it may have been recorded and may come back. Its ID
// is no part of any version, so changing that saves none.
//
// Its versions are Frozen, so a copy shares them with the store. A request can then hold every
// line, however long their history is.
pub data Line {
  current: Frozen<Revision>,
  earlier: Frozen<List<Revision>> = Frozen.of([]),
  is_cut: Bool = false,
  cut_at: Moment? = none,  // It's also none for a line that was cut before these times were kept.
  id: LineId? = none,
}

pub fn Line.actor_id(self) -> Str { @current.details.actor_id }

// Oldest first.
pub fn Line.revisions(self) -> List<Revision> { @earlier.value + [@current.value] }

// Of all its versions.
pub fn Line.saved_bytes(self) -> Int {
  @earlier.sum(it => it.details.saved_bytes()) + @current.details.saved_bytes()
}

pub fn Line.revise(edit self, take next: Revision) {
  @earlier = Frozen.of(@revisions())
  @current = Frozen.of(next)
}

// Cutting a line that's already cut doesn't make that any more recent.
pub fn Line.set_cut(edit self, is_cut: Bool, now: Moment) {
  if is_cut == @is_cut { return }
  @is_cut = is_cut
  @cut_at = if is_cut { some(now) } else { none }
}
