// The ways to show how a line's wording has changed.
import diff
import extra/diff_view
import extra/prose_diff

// The new wording, with what was added and removed marked in it. Where the diff would call a whole
// paragraph removed or added, which reads as a cut, both wordings are shown instead.
pub view Rewrite(was: Str, now: Str) {
  live rows = prose_diff.compare(prose_diff.from_text(was), prose_diff.from_text(now))

  if @rows.any(row => row.change is :removed | :added) {
    <FromTo was={was} now={now}/>
  } else {
    <diff_view.ProseRows class="wording rewrite" rows={@rows} whole_text={true}/>
  }
}

pub view FromTo(was: Str, now: Str) {
  <p class="was"><small>"From"</small><Marked wording={was} against={now}/></p>
  <p class="now"><small>"To"</small><Marked wording={now} against={was}/></p>
}

// One wording just as it reads, with the words marked that differ from another's. Where it only
// lacks some, there's a mark between its words, or the two would look the same.
pub view Marked(wording: Str, against: Str) {
  runs = diff.words(wording, against)

  <span class="wording">
    for i, run in runs key i {
      match run.kind {
        :removed => <mark>{run.text}</mark>
        :added => if i == 0 or runs[i - 1].kind is not :removed { <span class="gap"></span> }
        else => "{run.text}"
      }
    }
  </span>
}
