// Who may see and do what. Queries and mutations get their rows from these functions, and don't
// test the user themselves.
import calls
import server/backend { User }
import ./roles { Role }
import ./saved/actor { Actor }
import ./state { State }

pub table Action | least_role: Role | refusal: Str {
  see_everything | :writer          | "Actors can only see their own sessions."
  keep_cast      | :producer        | "Only a producer can change the cast."
}

// The page asks this, so that it offers only what the server would allow.
pub fn allowed(user: User) -> List<Action> {
  Action.all.filter(action => user.role >= action.least_role.rank())
}

// `rank` is `user.role` in a query, and `tx.role` in a mutation.
pub fn permit(rank: Int, action: Action) {
  if rank < action.least_role.rank() { fail calls.forbidden(action.refusal) }
}

// ## The cast

// The whole cast by id, in no useful order.
pub fn cast(db: State, user: User) -> Map<Text, Actor> {
  permit(user.role, :see_everything)
  db.actors.all().to_map()
}

pub fn actor(db: State, user: User, id: Str) -> Actor {
  permit(user.role, :see_everything)
  db.actors.get(id) else fail calls.not_found("That actor isn't in the cast.")
}
