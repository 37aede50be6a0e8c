// How many lines are recorded, planned and left out, for one actor or for the whole cast.
import ../../src/overview { Tally }

pub fn total(tally: Tally) -> Int { tally.recorded + tally.planned + tally.wont_fit }

pub view TallyStats(tally: Tally) {
  <dl class="stats">
    <div>
      <dt>"Recorded"</dt>
      <dd>{tally.recorded.with_commas()}</dd>
      <dd class="muted">"of {total(tally).with_noun("line", "lines")}"</dd>
    </div>
    <div>
      <dt>"Still to record"</dt>
      <dd>{(tally.planned + tally.wont_fit).with_commas()}</dd>
      <dd class="muted">"including {tally.retakes.with_noun("retake", "retakes")}"</dd>
    </div>
    <div>
      <dt>"Planned"</dt>
      <dd>{tally.planned.with_commas()}</dd>
      <dd class="muted">"in booked sessions"</dd>
    </div>
    <div>
      <dt>"Won't fit"</dt>
      <dd class.danger={tally.wont_fit > 0}>{tally.wont_fit.with_commas()}</dd>
      <dd class="muted">"in any booked session"</dd>
    </div>
  </dl>
}
