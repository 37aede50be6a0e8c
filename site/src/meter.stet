// A bar that shows how much of something is done, and how much more is planned.
import ../../share/lengths { length_text }
import ../../src/sessions { Load }

pub view Bar(done: Int, planned: Int, whole: Int, ...div) {
  live scale = max(1, max(whole, done + planned))

  <div class="bar" aria-hidden="true" ...>
    <span class="done" style.width="{done * 100 / @scale}%"></span>
    <span
      class="planned"
      style.width="{(done + planned) * 100 / @scale - done * 100 / @scale}%"
    ></span>
  </div>
}

pub view BarKey() {
  <p class="bar-key" aria-hidden="true">
    <span class="done"></span>"Recorded"<span class="planned"></span>"Planned"
  </p>
}

// The limit isn't named for a session that's over, since it may have changed since.
pub view Meters(time: Load, shouting: Load, is_over: Bool) {
  <div class="meters">
    <Meter label="Booth time" load={time} shows_most={true}/>
    <Meter label="Shouting" load={shouting} shows_most={not is_over} class="loud"/>
  </div>
}

view Meter(label: Str, load: Load, shows_most: Bool, ...div) {
  live used = length_text(load.recorded + load.planned)

  <div class="meter" ...>
    <p>
      <span>{label}</span>
      <b>
        if shows_most { "{@used} of {length_text(load.most)}" } else { "{@used}" }
      </b>
    </p>
    <Bar done={load.recorded} planned={load.planned} whole={load.most}/>
  </div>
}
