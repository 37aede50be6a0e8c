// Sessions in a list, under their days.
import locale
import ../../src/sessions { Summary }
import ./badges { PhaseBadge }
import ./meter { Meters }

pub fn day_of(summary: Summary) -> Text { locale.moment_date(summary.booking.starts, :full) }

pub fn hours_of(summary: Summary) -> Text {
  "{locale.moment_time(summary.booking.starts)} – {locale.moment_time(summary.ends)}"
}

pub fn counts_of(summary: Summary) -> Text {
  (recorded, planned) = (summary.recorded_count, summary.planned_count)
  if summary.phase is :over { return "{recorded.with_noun("line", "lines")} recorded" }
  if recorded == 0 { return "{planned.with_noun("line", "lines")} to record" }
  "{recorded} recorded, {planned} to go"
}

pub view SessionList(summaries: [Summary], empty: Str) {
  if summaries.is_empty() { <p class="empty">{empty}</p> }
  <div class="agenda">
    for i, summary in summaries key summary.id {
      if i == 0 or day_of(summaries[i - 1]) != day_of(summary) { <h3>{day_of(summary)}</h3> }
      <SessionCard summary={summary}/>
    }
  </div>
}

view SessionCard(summary: Summary) {
  <a class="card session" class.live={summary.phase is :under_way} href="/sessions/{summary.id}">
    <div class="when">
      <b>{hours_of(summary)}</b>
      <small class="muted">{summary.booking.place}</small>
    </div>
    <div class="who">
      <span class="name">
        <b>{summary.actor}</b>
        if summary.phase is :under_way { <PhaseBadge phase={summary.phase}/> }
      </span>
      <small class="muted counts">{counts_of(summary)}</small>
    </div>
    <Meters time={summary.time} shouting={summary.shouting} is_over={summary.phase is :over}/>
  </a>
}
