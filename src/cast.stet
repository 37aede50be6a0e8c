// The cast, and each actor's shouting limit.
import calls { Edit, Seen }
import unicode
import extra/text_order
import server/backend { Tx, User }
import ./access
import ./saved/actor { Actor, Profile }
import ./state { State }

pub data CastMember { key id: Text, profile: Profile }

export query list(user: User, db: State) -> List<CastMember> {
  access.permit(user.role, :see_everything)
  var members = access.cast(db, user).map((id, actor) => CastMember { id, profile: actor.profile })
  text_order.sort_by(edit members, member => member.profile.name)
  members
}

export mutation add(edit db: State, edit tx: Tx, profile: Profile) -> Text {
  access.permit(tx.role, :keep_cast)
  id = tx.new_id()
  check_name_is_free(db, id, profile.name)
  db.actors.insert(id, Actor { profile })
  id
}

export mutation change(
  user: User,
  edit db: State,
  edit tx: Tx,
  id: Text,
  profile: Edit<Profile>,
) -> Profile {
  access.permit(tx.role, :keep_cast)
  var actor = access.actor(db, user, id)
  actor.profile = profile.over(actor.profile)
  check_name_is_free(db, id, actor.profile.name)
  db.actors.put(id, actor)
  actor.profile
}

// For someone who was added by mistake, or whose part was recast before they recorded any of it.
export mutation remove(user: User, edit db: State, edit tx: Tx, id: Text, seen: Seen<Profile>) {
  access.permit(tx.role, :keep_cast)
  profile = access.actor(db, user, id).profile
  seen.check_unchanged(profile)
  if db.has_work_for(id) {
    fail calls.invalid("{profile.name} has lines or sessions, so has to stay in the cast.")
  }

  db.actors.remove(id)
}

// Writers choose an actor by name, so no two may share one.
fn check_name_is_free(db: State, id: Str, name: Str) {
  (other_id, other) = db.actors.find(it => it.name, unicode.name_key(name)) else return
  if other_id != id {
    fail calls.invalid("{other.profile.name} is already in the cast.", field: "name")
  }
}
