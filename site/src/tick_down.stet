// "Tick down to here": which lines it's for, what it asks first and what it says afterward.
import widgets/dialog
import widgets/toasts
import ../../share/lengths { length_text }
import ../../src/catching_up { Asked, Report }
import ../../src/run_sheet { SheetLine }

// `shown` is the whole list, in order, and `pressed` is a position in it.
pub fn down_to(shown: [SheetLine], pressed: Int) -> List<SheetLine> {
  require 0 <= pressed < shown.size

  // It has no line from below the one that was pressed, or from the list's other part, and misses
  // no unticked one down to there.
  claim every line: SheetLine {
    is_in_part = line.details.is_shouted == shown[pressed].details.is_shouted
    is_reached = any i in 0..pressed + 1 { shown[i] == line }
    result.has(line) == (is_in_part and is_reached and not line.is_ticked)
  }

  is_shouted = shown[pressed].details.is_shouted
  shown[..=pressed].filter(line => line.details.is_shouted == is_shouted and not line.is_ticked)
}

// `lines` don't follow the script, so the answer is only for those that the question showed. It
// isn't a dialog.confirm, which is withdrawn if the button goes, as when the session ends.
pub view TickDown(session_id: Text, lines: List<SheetLine>, on.close) {
  var left_out = Set<Int>()  // by number
  live chosen = lines.filter(line => not @left_out.has(line.number))
  live title =
    "Tick {@chosen.size.with_noun("line", "lines")}, down to line {lines[lines.size - 1].number}?"

  fn choose(number: Int, is_chosen: Bool) {
    if is_chosen { _ = @left_out.swap_remove(number) } else { @left_out.add(number) }
  }

  fn agree() {
    agreed = copy @chosen
    on.close()
    await tick_all(session_id, agreed)
  }

  <dialog.AlertDialog class="roomy ticking-down" aria-label={@title} on.close={on.close()}>
    // The focus starts here, so that a stray key ticks nothing.
    <h2 tabindex="-1" autofocus>{@title}</h2>
    <p role="status">{how_long(@chosen)}</p>
    <small id="leave-out">"Leave out any that weren't read."</small>
    <div class="asked" role="group" aria-labelledby="leave-out">
      for line in lines {
        <label>
          <input
            type="checkbox"
            checked={not @left_out.has(line.number)}
            on.change={choose(line.number, checked)}
          />
          <small class="muted">"No. {line.number} "</small>
          <span class="wording">{line.details.wording}</span>
        </label>
      }
    </div>
    <footer>
      <button type="button" class="primary" disabled={@chosen.is_empty()} on.click={await agree()}>
        if @chosen.size == 1 { "Tick it" } else { "Tick them" }
      </button>
      <button type="button" on.click={on.close()}>"Cancel"</button>
    </footer>
  </dialog.AlertDialog>
}

fn how_long(lines: [SheetLine]) -> Text {
  time = length_text(lines.sum(line => line.details.seconds))
  shouting = lines.filter(line => line.details.is_shouted).sum(line => line.details.seconds)
  if shouting == 0 { return "That's {time}, with no shouting." }
  "That's {time}, of which {length_text(shouting)} is shouting."
}

fn tick_all(session_id: Text, lines: List<SheetLine>) {
  claim before Server.catching_up.tick_all(ticked_in, sent) {
    ticked_in == session_id and sent.size == lines.size and every i, it in sent {
      it.number == lines[i].number and it.heard == lines[i].reading
    }
  }

  asked = lines.map(line => Asked { number: line.number, heard: line.reading })
  tell(await Server.catching_up.tick_all(session_id, asked))
}

// Any numbers stay up until they're dismissed, since the producer has to work through them.
fn tell(report: Report) {
  done = "Ticked {report.ticked.with_noun("line", "lines")}."
  if report.still_to_tick.is_empty() {
    toasts.show(done, kind: :success, duration: 15s)
  } else {
    toasts.show("{done} {what_is_left(report.still_to_tick)}", kind: :warning, duration: 0s)
  }
}

fn what_is_left(numbers: [Int]) -> Text {
  listed = numbers.map(number => "{number}").join(", ")
  if numbers.size == 1 {
    return "Line {listed} is still to tick, and needs its own press."
  }

  "Lines {listed} are still to tick, and each needs its own press."
}
