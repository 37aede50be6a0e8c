// Asks which version of a line was read, and ticks that one.
import widgets/dialog
import ../../src/saved/line { Reading }
import ../../src/ticks { Question }
import ./badges { Delivery }
import ./rewrite { Marked }
import ./ticking

// `question` doesn't follow the script, or a new version could slip under the producer's finger.
pub view WhichVersion(session_id: Text, question: Question, on.close) {
  live title = "Which version of line {question.number} was read?"

  fn choose(reading: Reading) {
    on.close()
    await ticking.tick_version(session_id, question.number, reading)
  }

  <dialog.AlertDialog class="roomy which-version" aria-label={@title} on.close={on.close()}>
    // The focus starts here, so that a stray key chooses nothing.
    <h2 tabindex="-1" autofocus>{@title}</h2>
    <p class="muted">"It has changed lately, and the actor may have an older copy."</p>
    <div class="stack">
      for i, reading in question.others key i {
        <Choice reading={reading} current={question.current} on.choose={await choose(reading)}/>
      }
      <Choice
        reading={question.current}
        current={question.current}
        on.choose={await choose(question.current)}
      />
    </div>
    <footer><button type="button" on.click={on.close()}>"Cancel"</button></footer>
  </dialog.AlertDialog>
}

view Choice(reading: Reading, current: Reading, on.choose) {
  <button type="button" class="plain card choice" on.click={await on.choose()}>
    <Marked wording={reading.wording} against={current.wording}/>
    <span class="row">
      <Delivery is_shouted={reading.is_shouted}/>
      if reading == current { <span class="badge primary">"Current"</span> }
    </span>
  </button>
}
