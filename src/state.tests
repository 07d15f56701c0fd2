// These tests break each rule on purpose. The mutations never do, so nothing else would notice if a
// rule were weakened or removed.
import ./firings { firing_on }

const ann = Actor { id: "ann", rank: Role.member.rank() }
const bo = Actor { id: "bo", rank: Role.member.rank() }
const leader = Actor { id: "kim", rank: Role.leader.rank() }

fn sample_state() -> State {
  var db = State {}
  db.firings.insert("spring", firing("1970-01-01"))
  db
}

fn firing(date: Str) -> Firing { Firing { leader_id: "kim", details: firing_on(date) } }

// Returns whether the rules let `actor` make this edit to the sample, on January 1, 1970.
fn is_allowed(actor: Actor, make_edit: fn(edit State)) -> Bool {
  before = sample_state()
  var after = copy before, tx = saved_state.fake_tx(actor.id, Moment.epoch(), actor.rank)
  make_edit(edit after)
  saved_state.run_rules(before, after, edit tx)
  tx.broken_rule is none
}

test "only a kiln leader can set someone else's name" {
  expect is_allowed(each(ann, leader), db => db.names.put("ann", "Ann"))
  expect not is_allowed(bo, db => db.names.put("ann", "Ann"))
}

test "only a kiln leader records, corrects or removes a firing" {
  (actor, id) = (each(ann, leader), each("spring", "new"))
  expect is_allowed(actor, db => db.firings.put(id, firing("1969-12-31"))) == (actor == leader)
  expect is_allowed(actor, db => db.firings.remove("spring")) == (actor == leader)
}

test "a firing isn't recorded before its day has come" {
  expect not is_allowed(leader, db => db.firings.put(each("spring", "new"), firing("1970-01-02")))
}
