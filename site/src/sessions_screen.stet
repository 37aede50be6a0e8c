// Everyone's sessions, where the producer books another.
import locale
import widgets/tabs
import ../../src/account
import ../../src/sessions
import ./booking_forms { BookDialog }
import ./layout { Shell }
import ./session_list { SessionList }

table Period | label: Str {
  upcoming   | "Upcoming"
  past       | "Past"
}

view SessionsScreen(edit period: Period = :upcoming) at "/sessions" in Shell {
  live me = await Server.account.me()
  live upcoming = await Server.sessions.upcoming()
  var is_booking = false

  <title>"Sessions"</title>
  <header>
    <hgroup>
      <h1>"Sessions"</h1>
      <p>"Times are in your time zone, {locale.zone_name() else "UTC"}."</p>
    </hgroup>
    if @me.allowed.has(:run_sessions) {
      <button class="primary" on.click={@is_booking = true}>"Book a session"</button>
    }
  </header>
  <tabs.Tabs
    id="period"
    aria-label="Period"
    items={Period.all}
    selected={@period}
    on.select={@period = value}
  >
    view label(choice) { {choice.label} }
  </tabs.Tabs>
  <tabs.Panel id="period">
    match @period {
      :upcoming => <SessionList summaries={@upcoming} empty="No sessions are booked."/>
      :past => <PastSessions/>
    }
  </tabs.Panel>
  if @is_booking { <BookDialog on.close={@is_booking = false}/> }
}

view PastSessions() {
  live past = Server.sessions.past()

  if @past is some(summaries) {
    <SessionList summaries={summaries} empty="No session has finished yet."/>
  }
}
