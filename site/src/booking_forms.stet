// The dialogs that book a session and change one.
import editing { Draft }
import widgets/dialog
import ../../src/bookings
import ../../src/cast
import ../../src/saved/session { Booking }
import ../../src/sessions { Summary }
import ./layout { Field, FormButtons }

// `actor_id` is whom it offers first.
pub view BookDialog(actor_id: Str = "", on.close) {
  live members = Server.cast.list()
  var draft = Draft<Booking>.blank()

  <dialog.Dialog aria-label="Book a session" on.close={on.close()}>
    <form
      edits={edit @draft}
      key={1}
      on.submit={
        _ = await Server.bookings.book(form)
        on.close()
      }
    >
      <h2>"Book a session"</h2>
      <div class="field">
        <label>
          "Actor"
          if @members is some(choices) {
            <select name="actor_id" value={actor_id} required>
              <option value="">"Choose…"</option>
              for member in choices { <option value={member.id}>{member.profile.name}</option> }
            </select>
          }
        </label>
      </div>
      <BookingFields booking={edit @draft}/>
      <FormButtons label="Book it" on.cancel={on.close()}/>
    </form>
  </dialog.Dialog>
}

pub view ChangeBookingDialog(summary: Summary, on.close) {
  var draft = Draft.of(summary.booking)

  <dialog.Dialog aria-label="Change this session" on.close={on.close()}>
    <form
      edits={edit @draft}
      key={summary.id}
      on.submit={
        await Server.bookings.change(summary.id, form)
        on.close()
      }
    >
      <h2>"Change this session"</h2>
      if summary.phase is :over {
        <p class="muted">"To reopen it, have it end in the future."</p>
      }
      <BookingFields booking={edit @draft}/>
      <FormButtons label="Save" on.cancel={on.close()}/>
    </form>
  </dialog.Dialog>
}

view BookingFields(edit booking: Draft<Booking>) {
  <Field label="Starts" type="datetime-local" value={edit @booking.starts} required/>
  <Field label="Minutes" type="number" value={edit @booking.minutes} required/>
  <Field label="Place" hint="A studio, or how to join from home." value={edit @booking.place}/>
}
