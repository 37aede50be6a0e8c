// The small marks that several screens put beside a line.
import icons { Icon }

pub view ShoutedBadge() {
  <span class="badge shouted"><Icon name={icons.megaphone}/>"Shouted"</span>
}
