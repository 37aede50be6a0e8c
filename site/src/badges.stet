// The small marks that several screens put beside a line or a session.
import icons { Icon }
import ../../share/status { Status }
import ../../src/saved/line { LineId }
import ../../src/saved/session { Phase }

pub view IdTag(id: LineId?) {
  if id is some(text) { <span class="line-id">{text}</span> }
}

pub view ShoutedBadge() {
  <span class="badge shouted"><Icon name={icons.megaphone}/>"Shouted"</span>
}

pub view Delivery(is_shouted: Bool) {
  if is_shouted { <ShoutedBadge/> } else { <span class="muted">"Spoken"</span> }
}

pub view StatusBadge(status: Status) {
  <span class="badge" class.success={status is :recorded} class.primary={status is :retake}>
    {status.label}
  </span>
}

pub view PhaseBadge(phase: Phase) {
  match phase {
    :upcoming => <span class="badge">"Upcoming"</span>
    :under_way => <span class="status danger">"Recording now"</span>
    :over => <span class="badge">"Finished"</span>
  }
}
