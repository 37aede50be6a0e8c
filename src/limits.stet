// How large a production may grow. slow/at_the_limits.py opens the main screens at each of these,
// so run that after raising one.
import calls

// `history` and `draft_history` are in bytes, as Details.size counts them.
pub table Limit | most: Int   | refusal: Literal {
  lines         | 250_000     | "That would take the script past its limit of 250,000 lines, counting cut ones. Nothing was saved."
  history       | 300_000_000 | "That would take the script past its limit of 300 MB, counting every version of every line. Nothing was saved."
  draft_rows    | 150_000     | "That's past the limit of 150,000 rows for one draft. Bring in fewer at a time. Nothing was saved."
  draft_history | 80_000_000  | "The lines that this affects are past the limit of 80 MB for one draft, counting all their versions. Bring in fewer at a time. Nothing was saved."
  cast          | 2_000       | "The cast is at its limit of 2,000 actors. Nothing was saved."
  sessions      | 20_000      | "The production is at its limit of 20,000 sessions, counting past ones. Nothing was saved."
  own_sessions  | 1_000       | "That actor is at the limit of 1,000 sessions, counting past ones. Nothing was saved."
}

expect Limit.all.all(limit => {
  amount = if limit is :history | :draft_history { limit.most / 1_000_000 } else { limit.most }
  limit.refusal.contains("limit of {amount.with_commas()} ")
})

// What was saved before there were limits may be over one. It can still be changed, but not grow.
pub fn Limit.allows(self, was: Int, now: Int) -> Bool { now <= max(was, @most) }

// For a paste or a draft, which is refused at its preview.
pub fn Limit.check(self, added: Int, to: Int = 0) {
  if not @allows(to, to + added) { fail calls.invalid(@refusal, field: "cells") }
}
