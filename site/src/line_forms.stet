// The forms in which a writer enters a line.
import editing { Draft }
import widgets/dialog
import ../../src/cast { CastMember }
import ../../src/saved/line { Details, LineId }
import ../../src/script
import ./layout { Field, FormButtons }

// Lines are written in runs, so this stays open, and keeps the scene and the speaker for the next.
pub view AddLinesDialog(members: List<CastMember>, on.close) {
  var last: Details? = none
  var last_number = 0
  var draft = Draft<Details>.blank().preset((edit next) => if @last is some(previous) {
    next.scene.set(previous.scene)
    next.character.set(previous.character)
    next.actor_id.set(previous.actor_id)
  })

  <dialog.Dialog class="roomy" aria-label="Add lines" on.close={on.close()}>
    <form
      edits={edit @draft}
      key={1}
      on.submit={
        @last_number = await Server.script.add(form)
        @last = @draft.value()
        form.reset()
        Window.focus("wording")
      }
    >
      <h2>"Add lines"</h2>
      <LineFields details={edit @draft} members={members}/>
      <Field label="ID" hint="The game's own, if it has one." name="line_id" autocomplete="off"/>
      <footer>
        <span role="status" class="success aside">
          if @last_number > 0 { "Added as line {@last_number}." }
        </span>
        <button class="primary">"Add this line"</button>
        <button type="button" on.click={on.close()}>"Done"</button>
      </footer>
    </form>
  </dialog.Dialog>
}

pub view EditLineDialog(
  number: Int,
  details: Details,
  is_recorded: Bool,
  members: List<CastMember>,
  on.close,
) {
  var draft = Draft.of(details)

  <dialog.Dialog class="roomy" aria-label="Edit this line" on.close={on.close()}>
    <form
      edits={edit @draft}
      key={number}
      on.submit={
        await Server.script.revise(number, form)
        on.close()
      }
    >
      <h2>"Edit line {number}"</h2>
      if is_recorded {
        <p class="alert warning">
          "This line has been recorded. If you change its wording, its actor or whether it's shouted, it will need recording again."
        </p>
      }
      <LineFields details={edit @draft} members={members}/>
      <FormButtons label="Save" on.cancel={on.close()}/>
    </form>
  </dialog.Dialog>
}

pub view IdDialog(number: Int, id: LineId?, on.close) {
  var draft = Draft.of(id)

  <dialog.Dialog aria-label="This line's ID" on.close={on.close()}>
    <form
      edits={edit @draft}
      key={number}
      on.submit={
        await Server.script.set_id(number, form)
        on.close()
      }
    >
      <h2>"Line {number}'s ID"</h2>
      <Field
        label="ID"
        hint="A pasted draft finds the line by this. Leave it blank for none."
        value={edit @draft}
        autocomplete="off"
      />
      <FormButtons label="Save" on.cancel={on.close()}/>
    </form>
  </dialog.Dialog>
}

view LineFields(edit details: Draft<Details>, members: List<CastMember>) {
  <div class="fields">
    <Field label="Scene" value={edit @details.scene}/>
    <Field label="Character" value={edit @details.character}/>
    <div class="field">
      <label>
        "Actor"
        <select value={edit @details.actor_id} required>
          <option value="">"Choose…"</option>
          for member in members { <option value={member.id}>{member.profile.name}</option> }
        </select>
      </label>
    </div>
  </div>
  <div class="field">
    <label>
      "Wording"
      <textarea id="wording" class="wording" value={edit @details.wording} required></textarea>
    </label>
  </div>
  <Field label="Direction for the actor" value={edit @details.direction}/>
  <div class="fields">
    <Field
      label="Seconds in the booth"
      hint="Allow for every attempt."
      type="number"
      value={edit @details.seconds}
      required
    />
    <label class="beside-field">
      <input type="checkbox" checked={edit @details.is_shouted}/>"Shouted"
    </label>
  </div>
}
