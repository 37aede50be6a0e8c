// The dialogs that book a session and change one.
import editing { Draft }
import widgets/dialog
import ../../src/bookings
import ../../src/cast
import ../../src/saved/session { Booking }
import ./layout { Field, FormButtons }

// `actor_id` is whom it offers first.
pub view BookDialog(actor_id: Str = "", on.close) {
  live members = Server.cast.list()
  var draft = Draft<Booking>.blank()

  <dialog.Dialog aria-label="Book a session" on.close={on.close()}>
    <form
      edits={edit @draft}
      key={1}
      on.submit={
        _ = await Server.bookings.book(form)
        on.close()
      }
    >
      <h2>"Book a session"</h2>
      <div class="field">
        <label>
          "Actor"
          if @members is some(choices) {
            <select name="actor_id" value={actor_id} required>
              <option value="">"Choose…"</option>
              for member in choices { <option value={member.id}>{member.profile.name}</option> }
            </select>
          }
        </label>
      </div>
      <BookingFields booking={edit @draft}/>
      <FormButtons label="Book it" on.cancel={on.close()}/>
    </form>
  </dialog.Dialog>
}

view BookingFields(edit booking: Draft<Booking>) {
  <Field label="Starts" type="datetime-local" value={edit @booking.starts} required/>
  <Field label="Minutes" type="number" value={edit @booking.minutes} required/>
  <Field label="Place" hint="A studio, or how to join from home." value={edit @booking.place}/>
}
