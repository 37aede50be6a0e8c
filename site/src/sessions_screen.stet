// The sessions that someone may see, where the producer books another.
import locale
import widgets/tabs
import ../../src/account
import ../../src/sessions { Summary }
import ./booking_forms { BookDialog }
import ./layout { Shell }
import ./session_list { SessionList }

table Period | label: Str {
  upcoming   | "Upcoming"
  past       | "Past"
}

view SessionsScreen(edit period: Period = :upcoming) at "/sessions" in Shell {
  live me = await Server.account.me()
  live upcoming = await Server.sessions.upcoming()
  var is_booking = false

  <title>"Sessions"</title>
  <header>
    <hgroup>
      <h1>"Sessions"</h1>
      <p>{zone_note()}</p>
    </hgroup>
    if @me.allowed.has(:run_sessions) {
      <button class="primary" on.click={@is_booking = true}>"Book a session"</button>
    }
  </header>
  <Agenda period={edit @period} upcoming={@upcoming}/>
  if @is_booking { <BookDialog on.close={@is_booking = false}/> }
}

pub view OwnSessions(upcoming: List<Summary>) {
  var period = Period.upcoming

  <title>"Your sessions"</title>
  <hgroup><h1>"Your sessions"</h1><p>"Open one to see your lines. {zone_note()}"</p></hgroup>
  <Agenda period={edit @period} upcoming={upcoming}/>
}

fn zone_note() -> Text {
  "Times are in your time zone, {locale.zone_name() else "UTC"}."
}

view Agenda(edit period: Period, upcoming: List<Summary>) {
  <tabs.Tabs
    id="period"
    aria-label="Period"
    items={Period.all}
    selected={@period}
    on.select={@period = value}
  >
    view label(choice) { {choice.label} }
  </tabs.Tabs>
  <tabs.Panel id="period">
    match @period {
      :upcoming => <SessionList summaries={upcoming} empty="No sessions are booked."/>
      :past => <PastSessions/>
    }
  </tabs.Panel>
}

view PastSessions() {
  live past = Server.sessions.past()

  if @past is some(summaries) {
    <SessionList summaries={summaries} empty="No session has finished yet."/>
  }
}
