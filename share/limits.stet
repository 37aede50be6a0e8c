// All the limits on how large a production or a request may be. A single value's own bounds, such
// as a wording's length, are on its type in src/saved/. slow/at_the_limits.py opens the main
// screens at each of these limits, so run that after raising one, and keep README.md's table true.
import calls

// The store's rules keep the script, the cast and the sessions within their limits. A paste or a
// draft is checked at its preview too. The limits on cells are those of a request's body, which
// routes.stet sets, and "Tick down to here" may send as much as a draft.
pub table Limit       | most: Int   | refusal: Literal {
  lines               | 250_000     | "That would take the script past its limit of 250,000 lines, counting cut ones. Nothing was saved."
  history_bytes       | 300_000_000 | "That would take the script past its limit of 300 MB, counting every version of every line. Nothing was saved."
  paste_cell_bytes    | 2_000_000   | "That's past the limit of 2 MB for a paste with no ID column. Bring in fewer rows at a time. Nothing was saved."
  draft_cell_bytes    | 16_000_000  | "That's past the limit of 16 MB for one draft. Bring in fewer rows at a time. Nothing was saved."
  draft_rows          | 150_000     | "That's past the limit of 150,000 rows for one draft. Bring in fewer at a time. Nothing was saved."
  draft_history_bytes | 80_000_000  | "The lines that this affects are past the limit of 80 MB for one draft, counting all their versions. Bring in fewer at a time. Nothing was saved."
  cast                | 2_000       | "The cast is at its limit of 2,000 actors. Nothing was saved."
  sessions            | 20_000      | "The production is at its limit of 20,000 sessions, counting past ones. Nothing was saved."
  own_sessions        | 1_000       | "That actor is at the limit of 1,000 sessions, counting past ones. Nothing was saved."
}

expect Limit.all.all(limit => {
  amount = if limit.name.ends_with("_bytes") { limit.most / 1_000_000 } else { limit.most }
  limit.refusal.contains("limit of {amount.with_commas()} ")
})

// At those limits, a call that goes through the whole script can need more than a request's usual
// 256 MB, and a draft can write more than a change's usual 64 MB.
pub const whole_script_memory = 1 << 30
pub const largest_change = 128 << 20

// `amount` is how much there would be, and `was` is how much there is now. What was saved before
// there were limits may be over one. It can still be changed, but not grow.
pub fn Limit.allows(self, amount: Int, was: Int = 0) -> Bool { amount <= max(was, @most) }

// Refuses a paste or a draft that `allows` doesn't.
pub fn Limit.check(self, amount: Int, was: Int = 0) {
  if not @allows(amount, was: was) { fail @error() }
}

// The refusal, to show beside the cells that were pasted.
pub fn Limit.error(self) -> calls.CallError { calls.invalid(@refusal, field: "cells") }
