// The rows of a session's list.
import icons { Icon }
import ../../share/lengths { length_text }
import ../../src/run_sheet { SheetLine, Superseded }
import ../../src/saved/line { Details, LineId, Reading }
import ../../src/ticks { Question }
import ./badges { IdTag, ShoutedBadge, StatusBadge }
import ./rewrite { Rewrite }
import ./ticking

// `ticks_in` is the session's id, if the viewer may tick its lines now. `children` end the row.
pub view LineRow(
  line: SheetLine,
  ticks_in: Text?,
  is_over_limit: Bool = false,
  on.ask: Question,
  children: view(),
) {
  fn tick(session_id: Str) {
    question = await ticking.tick_line(session_id, line.number, line.reading) else return
    await on.ask(question)
  }

  <li class={if line.details.is_shouted { "loud" } else { "talk" }} class.ticked={line.is_ticked}>
    if ticks_in is some(session_id) {
      <button
        class="tick"
        aria-label="Line {line.number} recorded"
        aria-pressed={line.is_ticked}
        on.click={
          if line.is_ticked {
            await ticking.untick(
              session_id, line.number, line.reading, line.details.seconds, is_over_limit,
            )
          } else {
            await tick(session_id)
          }
        }
      >
        <Icon name={icons.check}/>
      </button>
    } else {
      <span
        class="tick"
        role="img"
        aria-label={if line.is_ticked { "Recorded" } else { "To record" }}
      >
        <Icon name={icons.check}/>
      </span>
    }
    <LineText number={line.number} id={line.id} details={line.details}>
      if line.recorded_as is some(was) {
        <Change title="Changed since it was recorded" was={was} now={line.reading}/>
      }
      for i, was in line.replaced key "{was.is_shouted} {was.wording}" {
        <Change title="Changed recently" was={was} now={line.reading}>
          if ticks_in is some(session_id) {
            which = if line.replaced.size == 1 { "the old version" } else { "old version {i + 1}" }
            <button
              class="link screen-only"
              aria-label="Tick {which} of line {line.number}"
              on.click={await ticking.tick_version(session_id, line.number, was)}
            >
              "Tick the old version instead"
            </button>
          }
        </Change>
      }
    </LineText>
    <div class="marks">
      if line.recorded_as is not none { <StatusBadge status={:retake}/> }
      <Length details={line.details}/>
      children()
    </div>
  </li>
}

pub view SupersededList(rows: List<Superseded>, button: view(Superseded)) {
  <ol class="sheet">
    for row in rows key "{row.number} {row.reading.is_shouted} {row.reading.wording}" {
      <li>
        <span class="tick past" aria-hidden="true"><Icon name={icons.history}/></span>
        <LineText number={row.number} id={row.id} details={row.details}/>
        <div class="marks">
          <span class="badge fate">"Since {row.fate.name}"</span>
          <Length details={row.details}/>
          button(row)
        </div>
      </li>
    }
  </ol>
}

view LineText(number: Int, id: LineId?, details: Details, children: view()) {
  live labels = ["No. {number}", details.character, details.scene].filter(it => not it.is_empty())

  <div class="text">
    <p class="character"><IdTag id={id}/>{@labels.join(" · ")}</p>
    <p class="wording read">{details.wording}</p>
    if not details.direction.is_empty() { <p class="direction">{details.direction}</p> }
    children()
  </div>
}

view Length(details: Details) {
  if details.is_shouted { <ShoutedBadge/> }
  <span class="muted number">{length_text(details.seconds)}</span>
}

view Change(title: Str, was: Reading, now: Reading, children: view()) {
  <aside class="changed">
    <small>{title}</small>
    if was.wording != now.wording { <Rewrite was={was.wording} now={now.wording}/> }
    if was.is_shouted != now.is_shouted {
      <p>
        if was.is_shouted { "It used to be shouted." } else { "It used to be spoken." }
      </p>
    }
    children()
  </aside>
}
