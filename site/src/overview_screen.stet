// The first screen, which lists the cast.
import avatar { Avatar }
import ../../share/lengths { length_text }
import ../../src/account
import ../../src/cast { CastMember }
import ./actor_forms { AddActorDialog, EditActorDialog }
import ./layout { Shell }

view OverviewScreen() at "/" in Shell {
  live me = await Server.account.me()

  if @me.allowed.has(:see_everything) { <Cast may_change={@me.allowed.has(:keep_cast)}/> }
}

view Cast(may_change: Bool) {
  live members = Server.cast.list()
  var is_adding = false

  <header>
    <h1>"Cast"</h1>
    if may_change {
      <button class="primary" on.click={@is_adding = true}>"Add an actor"</button>
    }
  </header>
  <ul class="list">
    for member in (@members else []) { <CastRow member={member} may_change={may_change}/> }
  </ul>
  if @is_adding { <AddActorDialog on.close={@is_adding = false}/> }
}

view CastRow(member: CastMember, may_change: Bool) {
  var is_editing = false

  <li>
    <Avatar name={member.profile.name}/>
    <div>
      {member.profile.name}
      <small>"Shouts up to {length_text(member.profile.shouting_limit)} a session"</small>
    </div>
    if may_change { <button on.click={@is_editing = true}>"Edit"</button> }
    if @is_editing {
      <EditActorDialog member={member} on.close={@is_editing = false}/>
    }
  </li>
}
