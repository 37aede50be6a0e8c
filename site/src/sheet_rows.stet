// The rows of a session's list.
import icons { Icon }
import ../../share/lengths { length_text }
import ../../src/run_sheet { SheetLine, Superseded }
import ../../src/saved/line { Details, Reading }
import ./badges { ShoutedBadge, StatusBadge }
import ./rewrite { Rewrite }

pub view LineRow(line: SheetLine) {
  <li class.ticked={line.is_ticked}>
    <span
      class="tick"
      role="img"
      aria-label={if line.is_ticked { "Recorded" } else { "To record" }}
    >
      <Icon name={icons.check}/>
    </span>
    <LineText number={line.number} details={line.details}>
      if line.replaced is some(was) {
        <Change title="Changed recently" was={was} now={line.reading}/>
      } else if line.recorded_as is some(was) {
        <Change title="Changed since it was recorded" was={was} now={line.reading}/>
      }
    </LineText>
    <div class="marks">
      if line.recorded_as is not none { <StatusBadge status={:retake}/> }
      <Length details={line.details}/>
    </div>
  </li>
}

pub view SupersededRow(row: Superseded) {
  <li>
    <span class="tick" aria-hidden="true"><Icon name={icons.history}/></span>
    <LineText number={row.number} details={row.details}/>
    <div class="marks">
      <span class="badge fate">"Since {row.fate.name}"</span>
      <Length details={row.details}/>
    </div>
  </li>
}

view LineText(number: Int, details: Details, children: view()) {
  live labels = ["No. {number}", details.character, details.scene].filter(it => not it.is_empty())

  <div class="text">
    <p class="character">{@labels.join(" · ")}</p>
    <p class="wording read">{details.wording}</p>
    if not details.direction.is_empty() { <p class="direction">{details.direction}</p> }
    children()
  </div>
}

view Length(details: Details) {
  if details.is_shouted { <ShoutedBadge/> }
  <span class="muted number">{length_text(details.seconds)}</span>
}

view Change(title: Str, was: Reading, now: Reading) {
  <aside class="changed">
    <small>{title}</small>
    if was.wording != now.wording { <Rewrite was={was.wording} now={now.wording}/> }
    if was.is_shouted != now.is_shouted {
      <p>
        if was.is_shouted { "It used to be shouted." } else { "It used to be spoken." }
      </p>
    }
  </aside>
}
