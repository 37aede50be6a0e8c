// What the server saves, and the rules that every change has to follow. The rows' types are in
// saved/, and access.stet says who may see them.
import server/members
import server/saved_state
import server/store
import ./roles { Role }
import ./saved/actor { Actor, ActorIndexes, Name }

pub type State {
  pub names: store.Table<Text, Name> = store.Table(),  // by account id
  pub actors: store.Table<Text, Actor, store.InMemory, ActorIndexes> = store.Table(),  // by id
}

pub State is store.Tables

pub const database = saved_state.Database<State>.new()

// People sign in with an email address that they've shown is theirs. Their session is in a cookie.
pub const store_options: saved_state.Options = saved_state.Options {
  members: members.Options {
    token_transport: :cookie,
    names: :confirmed_emails,
    top_role: Role.producer.rank(),  // so that a producer who leaves can be removed by another
  },
}

pub State is saved_state.Stored {
  keeps_members = true
  keeps_jobs = true
  staff_role = Role.producer.rank()

  // This runs after every change, and nothing is saved if a rule is broken. `proved require` also
  // has `stet prove` show that no mutation can break it.
  fn rules(before: State, after: State, edit tx: saved_state.Tx) {
    State { names, actors } = after
    is_producer = tx.role >= Role.producer.rank()

    only_own_name = names.all_changes(before.names, (member_id, _, _) => member_id == tx.user_id)
    tx.guard_rule("only a producer can set someone else's name", only_own_name or is_producer)

    kept_cast = tx.keeps_rule(
      "only a producer changes the cast or a shouting limit",
      actors.all_changes(before.actors, (_, _, _) => is_producer),
    )
    proved require kept_cast
  }
}
