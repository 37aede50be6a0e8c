// Two ways to show how a line's wording has changed.
import diff
import extra/diff_view
import extra/prose_diff

// The new wording, with what was added and removed marked in it.
pub view Rewrite(was: Str, now: Str) {
  <diff_view.Prose
    class="wording rewrite"
    before={prose_diff.from_text(was)}
    after={prose_diff.from_text(now)}
    whole_text={true}
  />
}

// One wording just as it reads, with the words marked that differ from another's. Where it only
// lacks some, there's a mark between its words, or the two would look the same.
pub view Marked(wording: Str, against: Str) {
  runs = diff.words(wording, against)

  <span class="wording">
    for i, run in runs key i {
      match run.kind {
        :removed => <mark>{run.text}</mark>
        :added => if i == 0 or runs[i - 1].kind is not :removed { <span class="gap"></span> }
        else => "{run.text}"
      }
    }
  </span>
}
