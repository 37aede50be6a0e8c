// Where the producer lets an actor sign in to see their own sessions.
import calls
import widgets/toasts
import ../../src/actor_accounts { Account }
import ./layout { Field }

pub view ActorAccount(actor_id: Text, name: Str) {
  live found = Server.actor_accounts.of_actor(actor_id)

  <section>
    <h2>"Signing in"</h2>
    match @found {
      some(some(account)) => <LinkedAccount actor_id={actor_id} account={account}/>
      some(none) => <InviteForm actor_id={actor_id} name={name}/>
      none => {}
    }
  </section>
}

view InviteForm(actor_id: Text, name: Str) {
  <form class="short-form" on.submit={await Server.actor_accounts.invite(actor_id, form)}>
    <Field
      label="Their email"
      hint="{name} will see the lists for their own sessions, and nothing else of the script."
      name="email"
      type="email"
      required
      autocomplete="off"
    />
    <footer><button>"Invite them"</button></footer>
  </form>
}

view LinkedAccount(actor_id: Text, account: Account) {
  live decision = calls.deciding_on(account.id)

  <div class="row">
    <p>
      if account.is_disabled {
        "Their account, {account.email}, is disabled."
      } else if account.is_invited {
        "An invitation has gone to {account.email}."
      } else {
        "They sign in as {account.email}."
      }
    </p>
    if account.is_invited and not account.is_disabled {
      <button
        class="small"
        on.click={
          await Server.actor_accounts.invite(actor_id, account.email)
          toasts.show("A new invitation is on its way.", kind: :success)
        }
      >
        "Send it again"
      </button>
    }
    <button
      class="small"
      on.click={await Server.actor_accounts.remove_access(actor_id, @decision.seen)}
    >
      "Remove access"
    </button>
  </div>
}
