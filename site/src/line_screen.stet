// One line, where a writer rewrites or cuts it and sees how it has changed.
import calls
import locale
import ../../share/lengths { length_text }
import ../../src/cast
import ../../src/history { LineHistory, Take, Version }
import ../../src/script
import ./badges { IdTag, ShoutedBadge, StatusBadge }
import ./layout { Shell }
import ./line_forms { EditLineDialog, IdDialog }
import ./rewrite { Rewrite }

view LineScreen(number: Int) at "/script/{number}" in Shell {
  live line = await Server.history.of_line(number)
  live members = await Server.cast.list()
  live decision = calls.deciding_on(@line.details)
  live is_cut = @line.status is :cut
  var is_editing = false
  var is_changing_id = false

  <title>"Line {number}"</title>
  <header>
    <hgroup>
      <h1>"Line {number}"</h1>
      <p><IdTag id={@line.id}/>{@line.details.scene}</p>
    </hgroup>
    <button on.click={@is_changing_id = true}>
      if @line.id is none { "Give it an ID" } else { "Change ID" }
    </button>
    <button on.click={await Server.script.set_cut(number, @decision.seen, not @is_cut)}>
      if @is_cut { "Bring it back" } else { "Cut this line" }
    </button>
    <button class="primary" on.click={@is_editing = true}>"Edit"</button>
  </header>
  <LineCard line={@line}/>
  <div class="columns">
    <section class="wide">
      <h2>"History"</h2>
      <ol class="list history">
        for version in @line.versions { <VersionRow version={version}/> }
      </ol>
    </section>
    <section>
      <h2>"Recordings"</h2>
      if @line.takes.is_empty() {
        <p class="muted">"{@line.actor} hasn't recorded this yet."</p>
      }
      <ol class="list takes">
        for i, recording in @line.takes key i { <TakeRow recording={recording}/> }
      </ol>
    </section>
  </div>
  if @is_changing_id {
    <IdDialog number={number} id={@line.id} on.close={@is_changing_id = false}/>
  }
  if @is_editing {
    <EditLineDialog
      number={number}
      details={@line.details}
      is_recorded={@line.status is :recorded}
      members={@members}
      on.close={@is_editing = false}
    />
  }
}

view LineCard(line: LineHistory) {
  live details = line.details

  <div class="card stack line-card">
    if not @details.character.is_empty() { <p class="character">{@details.character}</p> }
    <p class="wording" class.cut={line.status is :cut}>{@details.wording}</p>
    if not @details.direction.is_empty() { <p class="direction">{@details.direction}</p> }
    <div class="row">
      <a href="/cast/{@details.actor_id}">{line.actor}</a>
      <span class="muted">{length_text(@details.seconds)}</span>
      if @details.is_shouted { <ShoutedBadge/> }
      <span class="row end standing">
        <StatusBadge status={line.status}/>
        if line.planned_for is some(session) {
          <a href="/sessions/{session.id}">"Planned for {locale.moment_date(session.starts)}"</a>
        } else if line.status.is_outstanding() {
          <a class="danger" href="/cast/{@details.actor_id}">"Won't fit in a booked session"</a>
        }
      </span>
    </div>
  </div>
}

view TakeRow(recording: Take) {
  <li>
    <div>
      <small>
        <a href="/sessions/{recording.session.id}">{locale.date_time(recording.session.starts)}</a>
      </small>
      <p class="wording">{recording.wording}</p>
    </div>
    <span class="badge" class.success={recording.is_current}>
      if recording.is_current { "Current" } else { "Out of date" }
    </span>
  </li>
}

view VersionRow(version: Version) {
  <li>
    <div>
      <small>"Version {version.number} · {version.author} · {locale.date_time(version.at)}"</small>
      if version.old_wording is some(was) {
        <Rewrite was={was} now={version.wording}/>
      } else if version.number == 1 {
        <p class="wording">{version.wording}</p>
      }
      for change in version.other_changes { <p class="change">{change}</p> }
    </div>
  </li>
}
