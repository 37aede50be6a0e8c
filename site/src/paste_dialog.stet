// Where a writer pastes lines from a spreadsheet.
import calls { CallError }
import widgets/dialog
import widgets/toasts
import ../../share/copied_cells
import ../../share/limits { Limit }
import ../../src/draft_plan { Choices }
import ../../src/drafts { Preview }
import ../../src/pasting { Counts }
import ./draft_dialog { DraftDialog }
import ./layout { FormButtons }

pub view PasteDialog(on.close) {
  var draft: (Text, Preview)? = none

  fn paste(cells: Text) {
    if copied_cells.is_draft(copied_cells.headings(copied_cells.read(cells))) {
      first = await Server.drafts.preview(cells, Choices {}) catch error {
        fail worded(error, Limit.draft_cell_bytes)
      }

      @draft = (cells, first)
      return
    }

    counts = await Server.pasting.preview(cells) catch error {
      fail worded(error, Limit.paste_cell_bytes)
    }

    if counts.added == 0 {
      fail calls.invalid("There are no new lines in that.", field: "cells")
    }

    if await dialog.confirm(
      "Add {lines(counts.added)}?",
      detail: skipped(counts),
      accept: "Add them",
    ) {
      saved = await Server.pasting.add(cells)
      toasts.show("Added {lines(saved.added)}.", kind: :success)
      await on.close()
    }
  }

  <dialog.Dialog class="roomy" aria-label="Paste from a spreadsheet" on.close={on.close()}>
    <form on.submit={await paste(form)}>
      <h2>"Paste from a spreadsheet"</h2>
      <p class="muted">
        "Copy the cells with their headings: Actor, Wording, Seconds and Shouted (yes or no), and if you like Scene, Character and Direction. With an ID column too, it's a new draft, which can update the lines that you have. Without one, it only adds lines."
      </p>
      <div class="field">
        <label>"Cells" <textarea class="cells" name="cells" required></textarea></label>
      </div>
      <FormButtons label="Check them" on.cancel={on.close()}/>
    </form>
  </dialog.Dialog>
  if @draft is some((cells, preview)) {
    <DraftDialog
      cells={cells}
      first={preview}
      on.close={@draft = none}
      on.saved={await on.close()}
    />
  }
}

// The server turns away a request that's too long before it knows that it's a paste.
fn worded(error: CallError, limit: Limit) -> CallError {
  if error.status == 413 { limit.error() } else { error }
}

fn lines(count: Int) -> Text { count.with_noun("line", "lines") }

fn skipped(counts: Counts) -> Text {
  if counts.known == 0 {
    ""
  } else {
    "This skips {lines(counts.known)} that the script already has."
  }
}
