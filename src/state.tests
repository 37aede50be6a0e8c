// These tests break each rule on purpose. The mutations never do, so nothing else would notice if a
// rule were weakened or removed.
import ./saved/actor { Profile }

fn sample_state() -> State {
  var sample = State {}
  sample.actors.insert("mara", actor_called("Mara", 30))
  sample
}

fn actor_called(name: Name, shouting_limit: Int) -> Actor {
  Actor { profile: Profile { name, shouting_limit } }
}

// Returns the rule that stops someone with this role from making the edit, if any does.
fn broken_rule(role: Role, make_edit: fn(edit State)) -> Text? {
  before = sample_state()
  var after = copy before, tx = saved_state.fake_tx("ann", Moment.epoch(), role.rank())
  make_edit(edit after)
  saved_state.run_rules(before, after, edit tx)
  tx.broken_rule.map(rule => "{rule.text()}")
}

test "only a producer can set someone else's name" {
  expect broken_rule(:actor, db => db.names.put("ann", "Ann")) is none
  expect broken_rule(:producer, db => db.names.put("bo", "Bo")) is none
  expect broken_rule(:writer, db => db.names.put("bo", "Bo"))
    == "only a producer can set someone else's name"
}

test "only a producer changes the cast or a shouting limit" {
  louder = actor_called("Mara", 60)
  expect broken_rule(:producer, db => db.actors.put("mara", louder)) is none
  expect broken_rule(each(:actor, :writer), db => db.actors.put("mara", louder))
    == "only a producer changes the cast or a shouting limit"
}
