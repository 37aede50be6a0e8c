// The small marks that several screens put beside a line.
import icons { Icon }
import ../../share/status { Status }

pub view ShoutedBadge() {
  <span class="badge shouted"><Icon name={icons.megaphone}/>"Shouted"</span>
}

pub view StatusBadge(status: Status) {
  <span class="badge" class.success={status is :recorded} class.primary={status is :retake}>
    {status.label}
  </span>
}
