// These tests break each rule in `State.rules` on purpose. The mutations never do, so nothing else
// would notice if a rule were weakened or removed. The same works for a rule that you add.

import ../share/duty { Duty, Pledge }
import ../share/event { Mention }
import ../share/settling { DutyId }
import ./term { Offer, StandbyId }

// There are four duties, and Ann has offered to take the first if the second is covered.
fn sample_term() -> Term {
  var sample = Term { name: "Autumn", last_duty_id: 4 }
  for id in 1..=4 { sample.duties[id] = Duty { title: "Duty {id}", hours: 10 } }
  put_offer(edit sample, 1, "ann", [2])
  sample
}

// These make none of a Term's own checks.
fn put_offer(edit current: Term, duty: DutyId, lecturer_id: Str, conditions: [DutyId]) {
  current.offers[duty] = Offer { lecturer_id, pledge: Pledge { conditions: Set.of(conditions) } }
  current.offers_revision += 1
}

fn drop_offer(edit current: Term, duty: DutyId) {
  current.offers.swap_remove(duty)
  current.offers_revision += 1
}

fn put_standby(edit current: Term, duty: DutyId, lecturer_id: Str, conditions: [DutyId]) {
  current.standbys[(duty, lecturer_id)] = Pledge { conditions: Set.of(conditions) }
  current.offers_revision += 1
}

fn drop_standby(edit current: Term, duty: DutyId, lecturer_id: Str) {
  current.standbys.swap_remove((duty, lecturer_id))
  current.offers_revision += 1
}

fn force_in(edit current: Term, duty: DutyId, lecturer_id: Str) {
  current.offers[duty] = Offer { lecturer_id, pledge: current.standbys[(duty, lecturer_id)] }
  drop_standby(edit current, duty, lecturer_id)
}

// Cy stands by for Ann's duty, if the third is covered.
fn with_standby() -> Term {
  var sample = sample_term()
  put_standby(edit sample, 1, "cy", [3])
  sample
}

fn logged_for(actor_id: Str, event: Event = :adopted(1, [], [])) -> Logged {
  Logged { actor_id, at: Moment.epoch(), event }
}

fn mention(saved: Term, duty: DutyId) -> Mention { mention_of(saved, duty, saved.offers[duty]) }

fn standby_mention(saved: Term, id: StandbyId) -> Mention {
  mention_of(saved, id.0, Offer { lecturer_id: id.1, pledge: saved.standbys[id] })
}

// Everyone's name is their id.
fn mention_of(saved: Term, duty: DutyId, offer: Offer) -> Mention {
  listed = offer.pledge.conditions.keys().filter(named => saved.duties.has(named))
  conditions = listed.map(named => Text("Duty {named}"))
  Mention {
    duty: "Duty {duty}",
    lecturer: offer.lecturer_id,
    lecturer_id: offer.lecturer_id,
    conditions,
    unmet: [],
  }
}

// What the history should say about an edit, if it changed any offer.
fn event_for(was: Term, now: Term) -> Event? {
  mentions = was.offers.keys()
    .filter(duty => now.offers.has(duty))
    .map(duty => (was.adopted.has(duty), now.adopted.has(duty), mention(was, duty)))
  for id, _ in was.standbys {
    if now.offers.get(id.0)?.lecturer_id != id.1 { continue }
    if was.adopted.has(id.0) {
      moved = was.adopted.keys()
        .filter(duty => duty != id.0 and now.adopted.get(duty) != was.adopted[duty])
      others = moved.map(duty => mention(was, duty))
      return :handed_over(mention(now, id.0), mention(was, id.0), "Ill.", now.last_adoption, others)
    }

    outgoing = if was.offers.has(id.0) { some(mention(was, id.0)) } else { none }
    return :brought_in(mention(now, id.0), outgoing, "Ill.")
  }

  if now.last_adoption > was.last_adoption {
    taken = mentions.filter(it => not it.0 and it.1).map(it => copy it.2)
    (left, set_aside) =
      (was.offers.keys().filter(duty => not now.adopted.has(duty)), was.set_aside())
    blocked = left.filter(duty => set_aside.has(duty)).map(duty => mention(was, duty))
    held_back = left.filter(duty => not set_aside.has(duty)).map(duty => mention(was, duty))
    if held_back.is_empty() { return :adopted(now.last_adoption, taken, blocked) }
    return :adopted_some(now.last_adoption, taken, blocked, held_back)
  }

  if was.offers.keys().first_where(duty => not now.offers.has(duty)) is some(gone) {
    if not was.adopted.has(gone) { return :withdrew(mention(was, gone)) }
    reopened = mentions.filter(it => it.0 and not it.1).map(it => copy it.2)
    return :released(mention(was, gone), "On leave.", reopened)
  }

  if now.standbys.keys().first_where(id => was.standbys.get(id) != now.standbys[id]) is some(id) {
    listed = standby_mention(now, id)
    return if was.standbys.has(id) { :changed_standby(listed) } else { :stood_by(listed) }
  }

  if was.standbys.keys().first_where(id => not now.standbys.has(id)) is some(id) {
    return :withdrew_standby(standby_mention(was, id))
  }

  duty = try now.offers.keys().first_where(id => was.offers.get(id) != now.offers[id])
  if was.offers.has(duty) { :changed(mention(now, duty)) } else { :offered(mention(now, duty)) }
}

// Returns the name of the rule that this edit breaks, or "" if it's allowed.
fn broken_by(
  user_id: Str,
  role: Role,
  start: Term = sample_term(),
  make_edit: fn(edit State),
) -> Text {
  var tx = saved_state.fake_tx(user_id, Moment.epoch(), role.rank())
  broken_in(edit tx, start, make_edit)
}

fn broken_in(edit tx: saved_state.Tx, start: Term, make_edit: fn(edit State)) -> Text {
  var before = State {}
  for name in ["ann", "bo", "cy", "di", "head", "office"] { before.names.insert(name, name) }
  for _, offer in start.offers { before.names.put(offer.lecturer_id, offer.lecturer_id) }
  for (_, lecturer_id), _ in start.standbys { before.names.put(lecturer_id, lecturer_id) }
  before.terms.insert("autumn", start)
  before.history.insert(("autumn", "1"), logged_for("ann"))
  var after = copy before
  make_edit(edit after)
  saved_state.run_rules(before, after, edit tx)
  if tx.broken_rule is some(rule) { "{rule.text()}" } else { "" }
}

// The same for an edit of the sample term. If the edit changes an offer, this adds the line that
// the history should have.
fn broken_in_term(user_id: Str, start: Term = sample_term(), make_edit: fn(edit Term)) -> Text {
  var edited = copy start
  make_edit(edit edited)
  var lines = List<Logged>()
  if event_for(start, edited) is some(event) { lines.push(logged_for(user_id, event)) }
  broken_with_lines(user_id, start, edited, lines)
}

fn broken_with_lines(user_id: Str, start: Term, edited: Term, lines: [Logged]) -> Text {
  role = Role.from_name(user_id) else :lecturer  // "head" and "office" have those roles.
  broken_by(user_id, role, start, current => {
    current.terms.put("autumn", edited)
    for i, line in lines { current.history.insert(("autumn", "{i + 2}"), line) }
  })
}

test "only staff can set someone else's name" {
  expect broken_by("ann", :lecturer, current => current.names.put("ann", "Ann")) == ""
  expect broken_by("bo", :office, current => current.names.put("ann", "Ann")) == ""
  expect broken_by("bo", :lecturer, current => current.names.put("ann", "Ann"))
    == "only staff can set someone else's name"
}

test "nobody is given a colleague's name" {
  rule = "nobody is given a colleague's name"
  expect broken_by("head", :head, current => current.names.put(each("bo", "new"), "Ann")) == rule
  expect broken_by("head", :head, current => {
    for id in ["bo", "cy"] { current.names.put(id, "Ed") }
  }) == rule

  // A name is free once its owner has given it up.
  expect broken_by("head", :head, current => {
    current.names.put("ann", "Ann Lee")
    current.names.put("bo", "Ann")
  }) == ""
}

test "no new name or title has a blank character" {
  expect broken_by("head", :head, current => current.names.put(each("ann", "new"), "Bo\u{2800}"))
    == "no new name has a blank character"

  (rule, blank) = ("no new title has a blank character", Duty { title: "Tea\u{1}", hours: 1 })
  expect broken_by("head", :head, current => current.terms.put("2", Term { name: "\u{fffc}" }))
    == rule
  expect broken_in_term("head", current => current.name = "Autumn\u{fffc}") == rule
  expect broken_in_term("head", current => current.duties[each(4, 5)] = blank) == rule

  // Those that were saved may stay.
  var saved = Term { ..sample_term(), name: "Autumn\u{fffc}" }
  saved.duties[4] = blank
  expect broken_in_term("head", saved, current => current.duties[4].hours = 2) == ""
}

test "only the head manages terms" {
  rule = "only the head manages terms"
  expect broken_by("bo", :head, current => current.terms.put("2", Term { name: "Spring" })) == ""
  expect broken_by("bo", :office, current => current.terms.put("2", Term { name: "Spring" }))
    == rule
  expect broken_in_term("ann", current => current.name = "Mine") == rule
  expect broken_in_term("ann", current => current.is_closed = true) == rule
  expect broken_in_term("ann", current => _ = current.duties.swap_remove(4)) == rule
}

test "a closed term doesn't change" {
  closed = Term { ..sample_term(), is_closed: true }
  expect broken_in_term("head", closed, current => current.is_closed = false) == ""
  expect broken_in_term("head", closed, current => _ = current.duties.swap_remove(4))
    == "a closed term doesn't change"
}

test "nobody writes or replaces someone else's offer" {
  (rule, other) = ("nobody writes or replaces someone else's offer", each("bo", "head"))
  expect broken_in_term("ann", current => put_offer(edit current, each(1, 2), "ann", [3])) == ""
  expect broken_in_term(other, current => put_offer(edit current, each(1, 2), "ann", [3])) == rule
  expect broken_in_term(other, current => put_offer(edit current, 1, other, [])) == rule
  expect broken_in_term("ann", current => put_offer(edit current, 1, other, [])) == rule
}

test "the office makes no offers" {
  // This one was made before they moved to the office.
  var start = sample_term()
  put_offer(edit start, 2, "office", [])
  expect broken_in_term("office", start, current => drop_offer(edit current, 2)) == ""
  expect broken_in_term("office", start, current => put_offer(edit current, each(2, 3), "office", [
    1,
  ])) == "the office makes no offers"
}

test "only the head removes someone else's offer" {
  expect broken_in_term(each("ann", "head"), current => drop_offer(edit current, 1)) == ""
  expect broken_in_term("bo", current => drop_offer(edit current, 1))
    == "only the head removes someone else's offer"
}

test "every change to an offer is counted" {
  rule = "every change to an offer is counted"
  expect broken_in_term("ann", current => _ = current.offers.swap_remove(1)) == rule
  expect broken_in_term("ann", current => current.offers[1].pledge.note = "Mornings") == rule
  expect broken_in_term("ann", current => current.offers_revision -= 1) == rule
}

test "a duty doesn't change under an offer" {
  (rule, in_use) = ("a duty doesn't change under an offer", each(1, 2))
  expect broken_in_term("head", current => current.duties[3].hours = 99) == ""
  expect broken_in_term("head", current => current.duties[in_use].hours = 99) == rule
  expect broken_in_term("head", current => _ = current.duties.swap_remove(in_use)) == rule
}

test "an offer takes a listed duty, and names only others" {
  rule = "an offer takes a listed duty, and names only others"

  // No line could be true of making this offer, so it's there already, as in a backup.
  var unlisted = sample_term()
  put_offer(edit unlisted, 9, "ann", [])
  expect broken_in_term("head", unlisted, current => current.name = "Fall") == rule

  // Ann has an offer for the first duty, and none for the third.
  duty = each(1, 3)
  expect broken_in_term("ann", current => put_offer(edit current, duty, "ann", [2, 4])) == ""
  expect broken_in_term("ann", current => put_offer(edit current, duty, "ann", [2, 9])) == rule
  expect broken_in_term("ann", current => put_offer(edit current, duty, "ann", [2, duty])) == rule
}

test "the rules for offers hold of standbys too" {
  start = with_standby()
  expect broken_in_term("bo", start, current => put_standby(edit current, 1, "bo", [])) == ""
  expect broken_in_term(each("ann", "head"), start, current => {
    put_standby(edit current, 1, each("bo", "cy"), [])
  }) == "nobody writes someone else's standby"

  expect broken_in_term("office", start, current => put_standby(edit current, 1, "office", []))
    == "the office makes no offers"
  expect broken_in_term(each("cy", "head"), start, current => drop_standby(edit current, 1, "cy"))
    == ""
  expect broken_in_term("ann", start, current => drop_standby(edit current, 1, "cy"))
    == "only the head removes someone else's offer"
  expect broken_in_term("cy", start, current => current.standbys[(1, "cy")].note = "Mornings")
    == "every change to an offer is counted"

  var vacant = with_standby()
  drop_offer(edit vacant, 1)
  expect broken_in_term("head", vacant, current => current.duties[2].hours = 99) == ""
  expect broken_in_term("head", vacant, current => current.duties[each(1, 3)].hours = 99)
    == "a duty doesn't change under an offer"
}

test "only the head puts a standby in an offer's place, and only word for word" {
  (rule, start) = ("nobody writes or replaces someone else's offer", with_standby())
  expect broken_in_term("head", start, current => force_in(edit current, 1, "cy")) == ""
  expect broken_in_term(each("ann", "cy"), start, current => force_in(edit current, 1, "cy"))
    == rule
  expect broken_in_term("head", start, current => {
    force_in(edit current, 1, "cy")
    match each(0..3) {
      0 => current.offers[1].pledge.note = "Gladly"
      1 => current.offers[1].pledge.conditions.clear()
      else => current.offers[2] = copy current.offers[1]
    }
  }) == rule
}

test "a standby could become its duty's offer" {
  rule = "a standby could become its duty's offer"
  expect broken_in_term("ann", current => put_standby(edit current, 1, "ann", [])) == rule
  expect broken_in_term("bo", current => put_standby(edit current, 1, "bo", [each(1, 9)])) == rule

  var unlisted = sample_term()
  put_standby(edit unlisted, 9, "bo", [])
  expect broken_in_term("head", unlisted, current => current.name = "Fall") == rule
}

// Adopts these duties' offers, whether or not they stand.
fn force_adoption(edit current: Term, duties: [DutyId]) {
  current.last_adoption += 1
  current.offers_revision += 1
  for duty in duties { current.adopted[duty] = current.last_adoption }
}

// Bo's offer makes a circle with Ann's.
fn circle(is_adopted: Bool) -> Term {
  var sample = sample_term()
  put_offer(edit sample, 2, "bo", [1])
  if is_adopted { force_adoption(edit sample, [1, 2]) }
  sample
}

test "only the head adopts an offer or undoes that" {
  rule = "only the head manages terms"
  expect broken_in_term("head", circle(false), current => force_adoption(edit current, [1, 2]))
    == ""
  expect broken_in_term("ann", circle(false), current => force_adoption(edit current, [1, 2]))
    == rule
  expect broken_in_term("ann", circle(true), current => current.adopted.clear()) == rule
}

test "an adopted offer isn't reworded" {
  expect broken_in_term("ann", circle(true), current => put_offer(edit current, 1, "ann", []))
    == "an adopted offer isn't reworded"
}

test "every adopted offer has its conditions met" {
  rule = "every adopted offer has its conditions met"
  expect broken_in_term("head", circle(false), current => force_adoption(edit current, [1])) == rule
  expect broken_in_term("head", current => force_adoption(edit current, [4])) == rule

  // A later adoption isn't good enough.
  var half = circle(false)
  force_adoption(edit half, [1])
  expect broken_in_term("head", half, current => force_adoption(edit current, [2])) == rule
  expect broken_in_term("head", circle(true), current => {
    current.adopted.swap_remove(2)
    drop_offer(edit current, 2)
  }) == rule
}

test "an adoption isn't renumbered or backdated" {
  rule = "an adoption isn't renumbered or backdated"
  expect broken_in_term("head", circle(true), current => force_adoption(edit current, [2])) == rule
  expect broken_in_term("head", circle(true), current => force_adoption(edit current, [1, 2]))
    == rule

  var later = circle(true)
  put_offer(edit later, 3, "cy", [1])
  expect broken_in_term("head", later, current => force_adoption(edit current, [3])) == ""
  expect broken_in_term("head", later, current => {
    force_adoption(edit current, [3])
    current.adopted[3] = 1
  }) == rule

  expect broken_in_term("head", Term { ..later, last_adoption: 2 }, current => {
    current.last_adoption = 1
  }) == rule
}

// Of five offers, each of the first three names the next, and the last three are adopted. This
// returns the rule that's broken by adopting the first two, once the account behind the offer for
// `duty` has been changed.
fn broken_by_adopting(duty: DutyId, change_account: fn(edit saved_state.Tx, Str)) -> Text {
  var tx = saved_state.fake_tx("head", Moment.epoch(), Role.head.rank())
  id = members.add_account(edit tx, "ed", members.no_password(), database).id
  change_account(edit tx, id)

  var start = Term { ..sample_term(), last_duty_id: 5 }
  start.duties[5] = Duty { title: "Duty 5", hours: 10 }
  for taken in 1..=5 {
    conditions: List<DutyId> = if taken <= 3 { [taken + 1] } else { [] }
    put_offer(edit start, taken, if taken == duty { id } else { "ann" }, conditions)
  }

  force_adoption(edit start, [3, 4, 5])
  var edited = copy start
  force_adoption(edit edited, [1, 2])
  broken_in(edit tx, start, current => {
    current.terms.put("autumn", edited)
    current.history.insert(("autumn", "2"), logged_for("head", event_for(start, edited) else never))
  })
}

test "no adoption relies on a disabled account" {
  duty = each(1..=5)
  expect broken_by_adopting(duty, (_, _) => {}) == ""
  expect broken_by_adopting(duty, (tx, id) => {
    members.disable(edit tx, id, members.allowed_by_app(), database)
  }) == if duty == 5 { "" } else { "no adoption relies on a disabled account" }
}

test "no adoption binds someone in the office" {
  (duty, role) = (each(1..=5), each(Role.all))
  expect broken_by_adopting(duty, (tx, id) => {
    members.set_role(edit tx, id, role.rank(), members.allowed_by_app(), database)
  }) == if duty <= 2 and role is :office { "no adoption binds someone in the office" } else { "" }
}

// Cy's standby takes the first duty, and these duties take the next number.
fn force_handover(edit current: Term, numbered: [DutyId]) {
  force_in(edit current, 1, "cy")
  force_adoption(edit current, numbered)
}

test "a handover frees one lecturer, and binds one" {
  rule = "a handover frees one lecturer, and binds one"

  // The second relies on the first, the third relies on nothing, and the fourth is open.
  var start = circle(true)
  put_offer(edit start, 3, "di", [])
  force_adoption(edit start, [3])
  put_offer(edit start, 4, "head", [])
  put_standby(edit start, 1, "cy", [3])

  expect broken_in_term("head", start, current => force_handover(edit current, [1, 2])) == ""
  expect broken_in_term("head", start, current => force_handover(edit current, [1]))
    == "every adopted offer has its conditions met"
  expect broken_in_term("head", start, current => force_in(edit current, 1, "cy")) == rule
  expect broken_in_term("head", start, current => force_handover(edit current, [1, 2, each(3, 4)]))
    == rule
  expect broken_in_term("head", start, current => {
    force_handover(edit current, [1, 2])
    match each(0..4) {
      0 => _ = current.adopted.swap_remove(2)
      1 => drop_offer(edit current, 4)
      2 => put_offer(edit current, 4, "head", [1])
      else => force_adoption(edit current, [1, 2])
    }
  }) == rule
}

test "a handover binds nobody in the office, and nobody on the word of someone who has left" {
  var tx = saved_state.fake_tx("head", Moment.epoch(), Role.head.rank())
  (id, is_disabled) =
    (members.add_account(edit tx, "ed", members.no_password(), database).id, each(true, false))
  if is_disabled {
    members.disable(edit tx, id, members.allowed_by_app(), database)
  } else {
    members.set_role(edit tx, id, Role.office.rank(), members.allowed_by_app(), database)
  }

  // Ed is the incoming lecturer, the outgoing one, one who is renumbered, or one who is relied on.
  place = each(0..4)
  var people: List<Text> = ["cy", "ann", "bo", "di"], start = sample_term()
  people[place] = id
  put_offer(edit start, 1, people[1], [])
  put_offer(edit start, 2, people[2], [1])
  put_offer(edit start, 3, people[3], [])
  force_adoption(edit start, [1, 2, 3])
  put_standby(edit start, 1, people[0], [3])
  var edited = copy start
  force_in(edit edited, 1, people[0])
  force_adoption(edit edited, [1, 2])
  expect broken_in(edit tx, start, current => {
    current.terms.put("autumn", edited)
    current.history.insert(("autumn", "2"), logged_for("head", event_for(start, edited) else never))
  })
    == match (place, is_disabled) {
      (0 | 3, true) => "no adoption relies on a disabled account"
      (0, false) => "no adoption binds someone in the office"
      else => ""
    }
}

// Removes the first duties' offers, and leaves the others' open.
fn force_release(edit current: Term, released: [DutyId], reopened: [DutyId]) {
  current.adopted.retain((duty, _) => not released.has(duty) and not reopened.has(duty))
  current.offers_revision += 1
  for duty in released { drop_offer(edit current, duty) }
}

test "only what relied on a released offer is reopened" {
  rule = "only what relied on a released offer is reopened"

  // The fourth relies on the third, which relies on the circle of the first two.
  var start = circle(true)
  put_offer(edit start, 3, "cy", [2])
  put_offer(edit start, 4, "di", [3])
  force_adoption(edit start, [3, 4])

  expect broken_in_term("head", start, current => force_release(edit current, [3], [4])) == ""
  expect broken_in_term("head", start, current => force_release(edit current, [1], [2, 3, 4])) == ""
  expect broken_in_term("head", start, current => force_release(edit current, [], [4])) == rule
  expect broken_in_term("head", start, current => force_release(edit current, [4], [3])) == rule

  // Each of the circle's offers names one that's reopened, but neither relied on the third.
  expect broken_in_term("head", start, current => force_release(edit current, [3], [1, 2, 4]))
    == rule
}

test "the history is only added to" {
  rule = "the history is only added to"
  first: (Text, Text) = ("autumn", "1")
  expect broken_in_term("head", current => put_offer(edit current, 3, "head", [])) == ""
  expect broken_by("bo", :head, current => current.history.put(first, logged_for("bo"))) == rule
  expect broken_by("bo", :head, current => current.history.remove(first)) == rule
}

type Change =
  | make
  | reword
  | remove
  | adopt
  | release
  | stand_by
  | reword_standby
  | remove_standby
  | bring_in
  | hand_over

// Gives a term before and after the head has made that change. The first two duties' offers are an
// adopted circle, the third's stands, and the fourth's waits for a fifth. The head stands by for
// the fourth, and Cy for the first.
fn sample_change(change: Change) -> (Term, Term) {
  var start = circle(true)
  start.duties[5] = Duty { title: "Duty 5", hours: 10 }
  put_offer(edit start, 3, "head", [1])
  put_offer(edit start, 4, "di", [3, 5])
  put_standby(edit start, 4, "head", [1])
  put_standby(edit start, 1, "cy", [])
  var edited = copy start
  match change {
    :make => put_offer(edit edited, 5, "head", [2])
    :reword => put_offer(edit edited, 3, "head", [2])
    :remove => drop_offer(edit edited, 4)
    :adopt => force_adoption(edit edited, [3])
    :release => force_release(edit edited, [1], [2])
    :stand_by => put_standby(edit edited, 1, "head", [3])
    :reword_standby => put_standby(edit edited, 4, "head", [2])
    :remove_standby => drop_standby(edit edited, 4, "head")
    :bring_in => force_in(edit edited, 4, "head")
    :hand_over => force_handover(edit edited, [1, 2])
  }

  (start, edited)
}

test "a change to an offer leaves a line in the history" (change: Change) {
  rule = "a change to an offer leaves a line in the history"
  (start, edited) = sample_change(change)
  line = logged_for("head", event_for(start, edited) else never)
  expect broken_with_lines("head", start, edited, [copy line]) == ""
  expect broken_with_lines("head", start, edited, []) == rule
  expect broken_with_lines("head", start, edited, [copy line, copy line]) == rule

  // It has to be in that term's own history.
  expect broken_by("head", :head, start, current => {
    current.terms.put("autumn", edited)
    current.history.insert(("spring", "2"), line)
  }) == rule
}

test "a line says who added it, and when" {
  (rule, (start, edited)) = ("a line says who added it, and when", sample_change(:make))
  line = logged_for("head", event_for(start, edited) else never)
  expect broken_with_lines("head", start, edited, [Logged { ..line, actor_id: "bo" }]) == rule
  expect broken_with_lines("head", start, edited, [Logged { ..line, at: line.at + 1s }]) == rule
}

fn is_refused_as_untrue(change: Change, event: Event) -> Bool {
  (start, edited) = sample_change(change)
  broken_with_lines("head", start, edited, [logged_for("head", event)])
    == "a line says just what happened"
}

test "a line isn't about another change, or about none" {
  (start, edited) = sample_change(each(Change.all))
  event = event_for(start, edited) else never
  expect Change.all.count(change => is_refused_as_untrue(change, event)) == Change.all.size - 1
  expect broken_with_lines("head", start, start, [logged_for("head", event)])
    == "a line says just what happened"
}

test "a line has the offer's own duty, lecturer and conditions" {
  (start, edited) = sample_change(:reword)
  right = mention(edited, 3)
  expect not is_refused_as_untrue(:reword, :changed(right))
  expect is_refused_as_untrue(:reword, :offered(right))
  for wrong in [
    mention(start, 3),
    Mention { ..right, duty: "Duty 4" },
    Mention { ..right, lecturer: "ann" },
    Mention { ..right, lecturer_id: "ann" },
    Mention { ..right, lecturer_id: none },
    Mention { ..right, conditions: [] },
    Mention { ..right, conditions: ["Duty 1", "Duty 2"] },
  ] {
    expect is_refused_as_untrue(:reword, :changed(wrong))
  }
}

test "a line has the standby's own words, and no other change hides a standby's end" {
  (start, edited) = sample_change(:reword_standby)
  (earlier, later) = (standby_mention(start, (4, "head")), standby_mention(edited, (4, "head")))
  expect is_refused_as_untrue(
    :reword_standby,
    each(Event.changed_standby(earlier), :stood_by(later)),
  )
  expect is_refused_as_untrue(:remove_standby, :withdrew_standby(each(later, mention(start, 4))))

  var (was, now) = sample_change(each(Change.make, :reword, :remove, :adopt, :release, :stand_by))
  line = logged_for("head", event_for(was, now) else never)
  drop_standby(edit now, 4, "head")
  expect broken_with_lines("head", was, now, [line]) == "a line says just what happened"
}

test "the line for bringing a standby in has both lecturers" {
  (start, edited) = sample_change(:bring_in)
  (incoming, outgoing) = (mention(edited, 4), mention(start, 4))
  expect not is_refused_as_untrue(:bring_in, :brought_in(incoming, outgoing, "Ill."))
  for wrong in [
    Event.brought_in(incoming, none, "Ill."),
    :brought_in(incoming, incoming, "Ill."),
    :brought_in(outgoing, outgoing, "Ill."),
    :changed(incoming),
  ] {
    expect is_refused_as_untrue(:bring_in, wrong)
  }
}

test "a handover's line has both lecturers, its number, and just what it renumbered" {
  (start, edited) = sample_change(:hand_over)
  [cy, ann, two, three] =
    [mention(edited, 1), mention(start, 1), mention(start, 2), mention(start, 3)] else never
  expect not is_refused_as_untrue(:hand_over, :handed_over(cy, ann, "Ill.", 2, [two]))
  for wrong in [
    Event.handed_over(ann, cy, "Ill.", 2, [two]),
    :handed_over(cy, ann, "Ill.", 1, [two]),
    :handed_over(cy, ann, "Ill.", 2, []),
    :handed_over(cy, ann, "Ill.", 2, [two, three]),
    :brought_in(cy, ann, "Ill."),
  ] {
    expect is_refused_as_untrue(:hand_over, wrong)
  }
}

test "a decision's line leaves out no offer, and adds none" {
  start = sample_change(:adopt).0
  [one, two, three, four] = [1, 2, 3, 4].map(duty => mention(start, duty)) else never
  expect not is_refused_as_untrue(:adopt, :adopted(2, [three], [four]))
  expect is_refused_as_untrue(:adopt, :adopted(1, [three], [four]))
  expect is_refused_as_untrue(:adopt, :adopted(2, [], [four]))
  expect is_refused_as_untrue(:adopt, :adopted(2, [three], []))
  expect is_refused_as_untrue(:adopt, :adopted(2, [three, four], [four]))
  expect is_refused_as_untrue(:adopt, :adopted(2, [three], [one, four]))

  expect not is_refused_as_untrue(:release, :released(one, "Ill.", [two]))
  expect is_refused_as_untrue(:release, :released(one, "Ill.", []))
  expect is_refused_as_untrue(:release, :released(one, "Ill.", [two, three]))
  expect is_refused_as_untrue(:release, :released(two, "Ill.", [one]))
  expect is_refused_as_untrue(:release, :declined(one, "Ill."))
}

test "an adoption's line tells those that it held back from those that were blocked" {
  // The circle of the first two stands, as does the third. The fourth waits for a fifth.
  var start = circle(false)
  start.duties[5] = Duty { title: "Duty 5", hours: 10 }
  put_offer(edit start, 3, "cy", [])
  put_offer(edit start, 4, "di", [1, 5])
  var edited = copy start
  force_adoption(edit edited, [3])

  // Each offer is tried under "Left blocked", under "Held back", under both, and under neither.
  places: List<Int> = [each(0..4), each(0..4), each(0..4), each(0..4)]
  blocked = [1, 2, 3, 4].filter(duty => places[duty - 1] is 0 | 2).map(duty => mention(start, duty))
  held = [1, 2, 3, 4].filter(duty => places[duty - 1] is 1 | 2).map(duty => mention(start, duty))
  line = logged_for("head", :adopted_some(1, [mention(start, 3)], blocked, held))
  expect broken_with_lines("head", start, edited, [line])
    == if places == [1, 1, 3, 0] { "" } else { "a line says just what happened" }

  // An ordinary adoption's line can't hide them either.
  ordinary = logged_for("head", :adopted(1, [mention(start, 3)], blocked))
  expect broken_with_lines("head", start, edited, [ordinary]) == "a line says just what happened"
}
