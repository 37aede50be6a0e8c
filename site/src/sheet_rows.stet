// The rows of a session's list.
import calls { Seen }
import icons { Icon }
import widgets/toasts
import ../../share/lengths { length_text }
import ../../src/run_sheet { SheetLine, Superseded }
import ../../src/saved/line { Details, Reading }
import ../../src/ticks
import ./badges { ShoutedBadge, StatusBadge }
import ./rewrite { Rewrite }
import ./ticking

// `ticks_in` is the session's id, if the viewer may tick its lines now.
pub view LineRow(line: SheetLine, ticks_in: Text?, is_over_limit: Bool = false) {
  // If the wording changes under the producer's eyes, their next press is stopped once.
  live decision = calls.deciding_on(line.reading)

  fn tick(session_id: Str, heard: Seen<Reading>) {
    if await Server.ticks.tick(session_id, line.number, heard) is :outdated {
      toasts.show(
        "That was an old version of line {line.number}, so it doesn't count as recorded.",
        kind: :warning,
        duration: 15s,
      )
    }
  }

  <li class={if line.details.is_shouted { "loud" } else { "talk" }} class.ticked={line.is_ticked}>
    if ticks_in is some(session_id) {
      <button
        class="tick"
        aria-label="Line {line.number} recorded"
        aria-pressed={line.is_ticked}
        on.click={
          if line.is_ticked {
            await ticking.untick(
              session_id, line.number, line.reading, line.details.seconds, is_over_limit,
            )
          } else {
            await tick(session_id, @decision.seen)
          }
        }
      >
        <Icon name={icons.check}/>
      </button>
    } else {
      <span
        class="tick"
        role="img"
        aria-label={if line.is_ticked { "Recorded" } else { "To record" }}
      >
        <Icon name={icons.check}/>
      </span>
    }
    <LineText number={line.number} details={line.details}>
      if line.recorded_as is some(was) {
        <Change title="Changed since it was recorded" was={was} now={line.reading}/>
      }
      for i, was in line.replaced key i {
        <Change title="Changed recently" was={was} now={line.reading}>
          if ticks_in is some(session_id) {
            which = if line.replaced.size == 1 { "the old version" } else { "old version {i + 1}" }
            <TickOld
              was={was}
              label="Tick {which} of line {line.number}"
              on.tick={await tick(session_id, value)}
            />
          }
        </Change>
      }
    </LineText>
    <div class="marks">
      if line.recorded_as is not none { <StatusBadge status={:retake}/> }
      <Length details={line.details}/>
    </div>
  </li>
}

view TickOld(was: Reading, label: Str, on.tick: Seen<Reading>) {
  live decision = calls.deciding_on(was)

  <button class="link screen-only" aria-label={label} on.click={await on.tick(@decision.seen)}>
    "Tick the old version instead"
  </button>
}

pub view SupersededList(rows: List<Superseded>, button: view(Superseded)) {
  <ol class="sheet">
    for row in rows key "{row.number} {row.reading.is_shouted} {row.reading.wording}" {
      <li>
        <span class="tick past" aria-hidden="true"><Icon name={icons.history}/></span>
        <LineText number={row.number} details={row.details}/>
        <div class="marks">
          <span class="badge fate">"Since {row.fate.name}"</span>
          <Length details={row.details}/>
          button(row)
        </div>
      </li>
    }
  </ol>
}

view LineText(number: Int, details: Details, children: view()) {
  live labels = ["No. {number}", details.character, details.scene].filter(it => not it.is_empty())

  <div class="text">
    <p class="character">{@labels.join(" · ")}</p>
    <p class="wording read">{details.wording}</p>
    if not details.direction.is_empty() { <p class="direction">{details.direction}</p> }
    children()
  </div>
}

view Length(details: Details) {
  if details.is_shouted { <ShoutedBadge/> }
  <span class="muted number">{length_text(details.seconds)}</span>
}

view Change(title: Str, was: Reading, now: Reading, children: view()) {
  <aside class="changed">
    <small>{title}</small>
    if was.wording != now.wording { <Rewrite was={was.wording} now={now.wording}/> }
    if was.is_shouted != now.is_shouted {
      <p>
        if was.is_shouted { "It used to be shouted." } else { "It used to be spoken." }
      </p>
    }
    children()
  </aside>
}
