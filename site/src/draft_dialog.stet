// Where a writer sees what a draft would change, and confirms it.
import calls { Seen }
import widgets/dialog
import widgets/toasts
import ../../src/draft_plan { Choices }
import ../../src/draft_preview { Changes }
import ../../src/drafts { Preview }
import ./draft_lists { Entries, FitTable }

// The preview doesn't follow the script, or a change could slip in under the writer's press.
pub view DraftDialog(cells: Text, first: Preview, on.close, on.saved) {
  var preview = first
  var previewed = Choices {}  // what `preview` is for
  var choices = Choices {}    // the same, or newer while its preview is on its way
  var is_outdated = false
  live changes = @preview.changes
  live has_work = [@changes.added, @changes.given_id, @changes.changed, @changes.cut].any(
    list => not list.is_empty()
  )

  action show(next: Choices) {
    restart if running

    @choices = next
    @preview = await Server.drafts.preview(cells, next) catch error {
      @choices = @previewed
      fail error
    }

    @previewed = next
  }

  fn set_accepted(id: Text, is_accepted: Bool) {
    var next = copy @choices
    if is_accepted { next.accepted.add(id) } else { _ = next.accepted.swap_remove(id) }
    show(next)
  }

  action confirm() {
    skip if running

    @is_outdated = false

    // allow(unchecked-edit): the preview only changes after a press of the writer's own.
    await Server.drafts.confirm(cells, @previewed, Seen.of(@preview.fingerprint)) catch error {
      if error.code != "changed_elsewhere" { fail error }
      @is_outdated = true
      show(@previewed)
      return
    }

    toasts.show("The draft is in the script.", kind: :success)
    await on.saved()
  }

  <dialog.Dialog
    class="draft"
    aria-label="Preview of this draft"
    on.close={if not confirm.running { on.close() }}
  >
    <h2 tabindex="-1" autofocus>"Preview of this draft"</h2>
    <fieldset class="stack" disabled={confirm.running} aria-busy={show.running}>
      <label>
        <input
          type="checkbox"
          checked={@choices.is_whole_part}
          on.change={show(Choices { ..@choices, is_whole_part: checked })}
        />
        "This is these actors' whole part"
      </label>
      <small class="muted">"That cuts each of their lines that has an ID, but no row here."</small>
      <Counts changes={@changes}/>
      if not @has_work { <p class="alert">"There's nothing to change."</p> }
      if not @preview.fits.is_empty() { <FitTable fits={@preview.fits}/> }
      <Lists
        changes={@changes}
        accepted={@choices.accepted}
        on.accept={set_accepted(value.0, value.1)}
      />
    </fieldset>
    <footer>
      if @is_outdated {
        <p class="alert warning" role="alert">
          "Nothing was saved, since the script or its recordings had changed. Check the new preview."
        </p>
      }
      <button
        class="primary"
        disabled={not @has_work or show.running or confirm.running}
        on.click={confirm()}
      >
        "Confirm"
      </button>
      <button disabled={confirm.running} on.click={on.close()}>"Back"</button>
    </footer>
  </dialog.Dialog>
}

view Counts(changes: Changes) {
  live retakes = changes.changed.count(it => it.becomes_outstanding)

  <dl class="stats">
    <Count label="Added" count={changes.added.size}/>
    <Count label="Given an ID" count={changes.given_id.size}/>
    <Count label="Changed" count={changes.changed.size}/>
    <Count label="Cut" count={changes.cut.size}/>
    <Count label="Held back" count={changes.held.count(it => not it.is_accepted)}/>
    <Count label="Unchanged" count={changes.unchanged}/>
  </dl>
  <p class="retakes" class.warning={@retakes > 0}>
    "{@retakes.with_noun("recorded line", "recorded lines")} would become outstanding."
  </p>
}

view Count(label: Str, count: Int) {
  <div><dt>{label}</dt><dd>{count.with_commas()}</dd></div>
}

view Lists(changes: Changes, accepted: Set<Text>, on.accept: (Text, Bool)) {
  <Entries
    class="held"
    title="Held back unless you accept them"
    entries={changes.held}
    may_accept={true}
    accepted={accepted}
    on.accept={on.accept(value)}
  />
  <Entries class="to-change" title="Changed" entries={changes.changed}/>
  <Entries class="to-cut" title="Cut" entries={changes.cut}/>
  <Entries class="to-add" title="Added" entries={changes.added}/>
  <Entries class="to-name" title="Given an ID" entries={changes.given_id}/>
}
