// Where a line stands.

// `retake` is for a line that this actor has recorded, but not as it reads now.
pub table Status | label: Str {
  to_record      | "To record"
  retake         | "Retake"
  recorded       | "Recorded"
  cut            | "Cut"
}

pub fn Status.is_outstanding(self) -> Bool { self is :to_record | :retake }
