// What the producer can do to a whole session.
import calls
import router
import widgets/dialog
import ../../src/bookings
import ../../src/sessions { Summary }
import ./booking_forms { ChangeBookingDialog }

pub view SessionButtons(summary: Summary) {
  live decision = calls.deciding_on(summary.booking)
  var is_changing = false

  fn cancel() {
    if await dialog.confirm(
      "Cancel this session?",
      detail: "Its lines will move to {summary.actor}'s other sessions, where there's room.",
      accept: "Cancel it",
      decline: "Keep it",
      is_destructive: true,
    ) {
      await Server.bookings.cancel(summary.id, @decision.seen)
      router.replace("/sessions")
    }
  }

  fn start() {
    if await dialog.confirm(
      "Start this session now?",
      detail: "This moves it to the present, and keeps its length.",
      accept: "Start it",
    ) {
      await Server.bookings.start_now(summary.id, @decision.seen)
    }
  }

  fn finish() {
    if await dialog.confirm(
      "Finish this session now?",
      detail: "Lines that aren't ticked will move to later sessions, where there's room.",
      accept: "Finish it",
    ) {
      await Server.bookings.finish(summary.id, @decision.seen)
    }
  }

  if summary.recorded_count == 0 {
    <button class="ghost" on.click={await cancel()}>"Cancel session"</button>
  }
  <button on.click={@is_changing = true}>
    if summary.phase is :over { "Reopen" } else { "Change time" }
  </button>
  match summary.phase {
    :upcoming => <button class="primary" on.click={await start()}>"Start now"</button>
    :under_way => <button class="primary" on.click={await finish()}>"Finish"</button>
    :over => {}
  }
  if @is_changing {
    <ChangeBookingDialog summary={summary} on.close={@is_changing = false}/>
  }
}
