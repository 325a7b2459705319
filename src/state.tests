// These tests break each rule in `State.rules` on purpose. The mutations never do, so nothing else
// would notice if a rule were weakened or removed. The same works for a rule that you add.

import ../share/duty { Duty }

fn sample_term() -> Term {
  var sample = Term { name: "Autumn", last_duty_id: 4 }
  for id in 1..=4 { sample.duties[id] = Duty { title: "A duty", hours: 10 } }
  sample
}

// Returns the name of the rule that this edit breaks, or "" if it's allowed.
fn broken_by(
  user_id: Str,
  role: Role,
  start: Term = sample_term(),
  make_edit: fn(edit State),
) -> Text {
  var before = State {}
  before.terms.insert("autumn", start)
  var after = copy before, tx = saved_state.fake_tx(user_id, Moment.epoch(), role.rank())
  make_edit(edit after)
  saved_state.run_rules(before, after, edit tx)
  if tx.broken_rule is some(rule) { "{rule.text()}" } else { "" }
}

// The same for an edit of the sample term. "head" is the head, and anyone else is a lecturer.
fn broken_in_term(user_id: Str, start: Term = sample_term(), make_edit: fn(edit Term)) -> Text {
  role: Role = if user_id == "head" { :head } else { :lecturer }
  broken_by(user_id, role, start, current => _ = current.terms.update("autumn", make_edit))
}

test "only staff can set someone else's name" {
  expect broken_by("ann", :lecturer, current => current.names.put("ann", "Ann")) == ""
  expect broken_by("bo", :office, current => current.names.put("ann", "Ann")) == ""
  expect broken_by("bo", :lecturer, current => current.names.put("ann", "Ann"))
    == "only staff can set someone else's name"
}

test "only the head manages terms" {
  rule = "only the head manages terms"
  expect broken_by("bo", :head, current => current.terms.put("2", Term { name: "Spring" })) == ""
  expect broken_by("bo", :office, current => current.terms.put("2", Term { name: "Spring" }))
    == rule
  expect broken_in_term("ann", current => current.name = "Mine") == rule
  expect broken_in_term("ann", current => current.is_closed = true) == rule
  expect broken_in_term("ann", current => _ = current.duties.swap_remove(4)) == rule
}

test "a closed term doesn't change" {
  closed = Term { ..sample_term(), is_closed: true }
  expect broken_in_term("head", closed, current => current.is_closed = false) == ""
  expect broken_in_term("head", closed, current => _ = current.duties.swap_remove(4))
    == "a closed term doesn't change"
}
