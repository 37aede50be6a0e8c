// One line, where a writer rewrites or cuts it and sees how it has changed.
import calls
import locale
import ../../share/lengths { length_text }
import ../../src/cast
import ../../src/history { LineHistory, Version }
import ../../src/script
import ./badges { ShoutedBadge }
import ./layout { Shell }
import ./line_forms { EditLineDialog }
import ./rewrite { Rewrite }

view LineScreen(number: Int) at "/script/{number}" in Shell {
  live line = await Server.history.of_line(number)
  live members = await Server.cast.list()
  live decision = calls.deciding_on(@line.details)
  var is_editing = false

  <title>"Line {number}"</title>
  <header>
    <hgroup><h1>"Line {number}"</h1><p>{@line.details.scene}</p></hgroup>
    <button on.click={await Server.script.set_cut(number, @decision.seen, not @line.is_cut)}>
      if @line.is_cut { "Bring it back" } else { "Cut this line" }
    </button>
    <button class="primary" on.click={@is_editing = true}>"Edit"</button>
  </header>
  <LineCard line={@line}/>
  <section>
    <h2>"History"</h2>
    <ol class="list history">
      for version in @line.versions { <VersionRow version={version}/> }
    </ol>
  </section>
  if @is_editing {
    <EditLineDialog
      number={number}
      details={@line.details}
      members={@members}
      on.close={@is_editing = false}
    />
  }
}

view LineCard(line: LineHistory) {
  live details = line.details

  <div class="card stack line-card">
    if not @details.character.is_empty() { <p class="character">{@details.character}</p> }
    <p class="wording" class.cut={line.is_cut}>{@details.wording}</p>
    if not @details.direction.is_empty() { <p class="direction">{@details.direction}</p> }
    <p class="row">
      <span>"{line.actor} · {length_text(@details.seconds)}"</span>
      if @details.is_shouted { <ShoutedBadge/> }
    </p>
  </div>
}

view VersionRow(version: Version) {
  <li>
    <div>
      <small>"Version {version.number} · {version.author} · {locale.date_time(version.at)}"</small>
      if version.old_wording is some(was) {
        <Rewrite was={was} now={version.wording}/>
      } else if version.number == 1 {
        <p class="wording">{version.wording}</p>
      }
      for change in version.other_changes { <p class="change">{change}</p> }
    </div>
  </li>
}
