// One session's list. It follows the script as it changes, and can be printed.
import icons { Icon }
import ../../src/account
import ../../src/run_sheet { SheetLine, Superseded }
import ../../src/sessions { Summary }
import ../../src/ticks { Question }
import ./badges { PhaseBadge }
import ./layout { Shell }
import ./meter { Meters }
import ./other_lines { OtherLines }
import ./session_buttons { SessionButtons }
import ./session_list { counts_of, day_of, hours_of }
import ./sheet_rows { LineRow, SupersededList }
import ./tick_down { TickDown, down_to }
import ./ticking
import ./which_version { WhichVersion }

view RunSheetScreen(id: Text) at "/sessions/{id}" in Shell {
  live me = await Server.account.me()
  live sheet = await Server.run_sheet.of_session(id)
  live summary = @sheet.summary
  live is_over = @summary.phase is :over
  live is_over_limit = @summary.shouting.recorded > @summary.shouting.most
  live may_run = @me.allowed.has(:run_sessions)
  live ticks_in = if @may_run and @summary.phase is not :upcoming { some(id) } else { none }

  // These are kept here since a rewrite can take a line's row away. On a slow network, several
  // presses may be answered at once, and each question waits its turn.
  var questions: List<Question> = []
  var to_tick: List<SheetLine> = []  // what "Tick down to here" is asking about

  <title>"{@summary.actor}'s session"</title>
  <header>
    <hgroup>
      <h1>{@summary.actor}</h1>
      <p>
        "{day_of(@summary)} · {hours_of(@summary)}"
        if not @summary.booking.place.is_empty() { " · {@summary.booking.place}" }
      </p>
    </hgroup>
    <div class="row screen-only">
      <button class="ghost" on.click={Window.print()}><Icon name={icons.printer}/>"Print"</button>
      if @may_run { <SessionButtons summary={@summary}/> }
    </div>
  </header>
  <div class="card gauges">
    <p class="row">
      <PhaseBadge phase={@summary.phase}/><b class="counts">{counts_of(@summary)}</b>
    </p>
    <Meters time={@summary.time} shouting={@summary.shouting} is_over={@is_over}/>
  </div>
  <Notes summary={@summary} may_run={@may_run}/>
  <Lines
    lines={@sheet.spoken + @sheet.shouted}
    ticks_in={@ticks_in}
    is_over_limit={@is_over_limit}
    on.ask={@questions.push(value)}
    on.tick_down={@to_tick = value}
  />
  if not @sheet.superseded.is_empty() {
    <SupersededPart rows={@sheet.superseded} ticks_in={@ticks_in} is_over_limit={@is_over_limit}/>
  }
  if @ticks_in is not none {
    <OtherLines session_id={id} is_over={@is_over} on.ask={@questions.push(value)}/>
  }
  if not @to_tick.is_empty() {
    <TickDown session_id={id} lines={@to_tick} on.close={@to_tick = []}/>
  }
  if @questions.first() is some(question) {
    <WhichVersion
      key={question.number}
      session_id={id}
      question={question}
      on.close={@questions.retain(it => it.number != question.number)}
    />
  }
}

view Notes(summary: Summary, may_run: Bool) {
  live is_over = summary.phase is :over

  if summary.phase is :upcoming {
    <p class="muted">"This list follows the script, so look again just before the session."</p>
  } else if @is_over and may_run {
    <p class="muted screen-only">
      "Lines that weren't ticked have moved on. If the session is running late, reopen it to get them back."
    </p>
  }
  if not @is_over and summary.shouting.recorded > summary.shouting.most {
    <p class="alert warning">
      "The limit was lowered after this much had been shouted, so there's no more shouting in this session."
    </p>
  }
  if summary.recorded_count + summary.planned_count == 0 {
    <p class="empty">
      if @is_over {
        "Nothing was ticked in this session."
      } else {
        "There are no lines for this session yet."
      }
    </p>
  }
}

// One loop draws both parts, so that a line keeps its row and the focus if it moves between them.
view Lines(
  lines: List<SheetLine>,
  ticks_in: Text?,
  is_over_limit: Bool,
  on.ask: Question,
  on.tick_down: List<SheetLine>,
) {
  if not lines.is_empty() {
    <ol class="sheet">
      for i, line in lines key line.number {
        is_shouted = line.details.is_shouted
        if i == 0 or lines[i - 1].details.is_shouted != is_shouted {
          <li class="part" class.loud={is_shouted}>
            <h2>
              if is_shouted { "Shouted, saved for last" } else { "Spoken" }
            </h2>
          </li>
        }
        <LineRow
          line={line}
          ticks_in={ticks_in}
          is_over_limit={is_over_limit}
          on.ask={await on.ask(value)}
        >
          // Only a session that's under way has both ticks and lines that are still to read.
          if ticks_in is not none and not line.is_ticked {
            <button
              class="ghost small screen-only tick-down"
              aria-label="Tick down to here, line {line.number}"
              on.click={on.tick_down(down_to(lines, i))}
            >
              "Tick down to here"
            </button>
          }
        </LineRow>
      }
    </ol>
  }
}

view SupersededPart(rows: List<Superseded>, ticks_in: Text?, is_over_limit: Bool) {
  <section class="superseded">
    <hgroup>
      <h2>"Recorded, but changed since"</h2>
      <p>
        "These no longer count as recorded. They still count toward this session's time and shouting."
      </p>
    </hgroup>
    <SupersededList rows={rows}>
      view button(row) {
        if ticks_in is some(session_id) {
          <button
            class="ghost small screen-only"
            aria-label="Untick the old version of line {row.number}"
            on.click={
              await ticking.untick(
                session_id, row.number, row.reading, row.details.seconds, is_over_limit,
              )
            }
          >
            "Untick"
          </button>
        }
      }
    </SupersededList>
  </section>
}
