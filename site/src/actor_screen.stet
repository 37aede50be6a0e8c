// One actor's progress, their sessions, and the lines that won't fit in them.
import avatar { Avatar }
import ../../share/lengths { limit_text }
import ../../src/account
import ../../src/cast { CastMember }
import ../../src/shortfall
import ./actor_account { ActorAccount }
import ./actor_forms { EditActorDialog }
import ./booking_forms { BookDialog }
import ./layout { Shell }
import ./session_list { SessionList }
import ./tally { TallyStats }
import ./wont_fit { WontFit }

view ActorScreen(id: Text) at "/cast/{id}" in Shell {
  live me = await Server.account.me()
  live outlook = await Server.shortfall.of_actor(id)
  live profile = @outlook.standing.profile
  var is_editing = false
  var is_booking = false

  <title>{@profile.name}</title>
  <header>
    <Avatar name={@profile.name} class="large wide-only"/>
    <hgroup><h1>{@profile.name}</h1><p>{limit_text(@profile.shouting_limit)}</p></hgroup>
    <div class="row">
      <a class="button ghost" href="/script?filter=actor:{id}">"Their lines"</a>
      if @me.allowed.has(:keep_cast) { <button on.click={@is_editing = true}>"Edit"</button> }
      if @me.allowed.has(:run_sessions) {
        <button class="primary" on.click={@is_booking = true}>"Book a session"</button>
      }
    </div>
  </header>
  <TallyStats tally={@outlook.standing.tally}/>
  <section>
    <h2>"Upcoming sessions"</h2>
    <SessionList summaries={@outlook.upcoming} empty="No sessions are booked."/>
  </section>
  if not @outlook.left_out.is_empty() {
    <WontFit lines={@outlook.left_out} remedy={@outlook.remedy}/>
  }
  if @me.allowed.has(:keep_cast) { <ActorAccount actor_id={id} name={@profile.name}/> }
  if @is_editing {
    <EditActorDialog member={CastMember { id, profile: @profile }} on.close={@is_editing = false}/>
  }
  if @is_booking {
    <BookDialog actor_id={id} on.close={@is_booking = false}/>
  }
}
