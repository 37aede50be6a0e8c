// A member of the cast. They can be given lines before they have an account.
import unicode
import server/store

// A form shows the message that follows each `where`.
pub type Name = Text
  where not it.is_blank() and it.char_count() <= 100, "Enter a name of up to 100 characters."

// The most seconds of shouting in one session. It's 0 for someone who doesn't shout.
pub type ShoutingLimit = Int where 0 <= it <= 7_200, "Enter from 0 to 7,200 seconds."

pub data Profile { name: Name, shouting_limit: ShoutingLimit }

pub data Actor { profile: Profile, account_id: Text? = none }

pub data ActorIndexes { name: store.Index<Text>, account: store.Index<Text> }

pub ActorIndexes is store.Indexes<Text, Actor> {
  fn add_keys(edit self, _id: Text, actor: Actor) {
    @name.add_unique(unicode.name_key(actor.profile.name))
    if actor.account_id is some(id) { @account.add_unique(id) }
  }
}
