// A line's new wording, with what was added and removed marked in it.
import extra/diff_view
import extra/prose_diff

pub view Rewrite(was: Str, now: Str) {
  <diff_view.Prose
    class="wording rewrite"
    before={prose_diff.from_text(was)}
    after={prose_diff.from_text(now)}
    whole_text={true}
  />
}
