// The dialogs that add an actor to the cast and change one.
import calls
import editing { Draft }
import router
import widgets/dialog
import ../../src/cast { CastMember }
import ../../src/saved/actor { Profile }
import ./layout { Field, FormButtons }

pub view AddActorDialog(on.close) {
  var draft = Draft<Profile>.blank()

  <dialog.Dialog aria-label="Add an actor" on.close={on.close()}>
    <form
      edits={edit @draft}
      key={1}
      on.submit={
        _ = await Server.cast.add(form)
        on.close()
      }
    >
      <h2>"Add an actor"</h2>
      <ProfileFields profile={edit @draft}/>
      <FormButtons label="Add to the cast" on.cancel={on.close()}/>
    </form>
  </dialog.Dialog>
}

pub view EditActorDialog(member: CastMember, on.close) {
  var draft = Draft.of(member.profile)
  live decision = calls.deciding_on(member.profile)

  fn remove() {
    if await dialog.confirm(
      "Remove {member.profile.name} from the cast?",
      accept: "Remove",
      is_destructive: true,
    ) {
      await Server.cast.remove(member.id, @decision.seen)
      router.replace("/")
    }
  }

  <dialog.Dialog aria-label="Edit this actor" on.close={on.close()}>
    <form
      edits={edit @draft}
      key={member.id}
      on.submit={
        await Server.cast.change(member.id, form)
        on.close()
      }
    >
      <h2>"Edit this actor"</h2>
      <ProfileFields profile={edit @draft}/>
      <FormButtons label="Save" on.cancel={on.close()}>
        <button type="button" class="ghost aside" on.click={await remove()}>
          "Remove from the cast"
        </button>
      </FormButtons>
    </form>
  </dialog.Dialog>
}

view ProfileFields(edit profile: Draft<Profile>) {
  <Field label="Name" value={edit @profile.name} required autocomplete="off"/>
  <Field
    label="Shouting limit, in seconds"
    hint="The most that they'll shout in one session. Enter 0 if they don't shout."
    type="number"
    value={edit @profile.shouting_limit}
    required
  />
}
