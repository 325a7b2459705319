// Offers from people who have left, or have moved to the office.
import calls { ExportCall }
import random
import sim
import tasks
import test_tabs { BrowserTab, becomes_true, css, wait }
import server/scenarios { anonymous }
import ../share/board { Entry }
import ../share/settling { DutyId }
import ./account { joined }
import ./boards
import ./faculty { TestTerm, autumn, ethics, exams, leads_to, library, logic, spring, theses }
import ./main { play }
import ./people { invited }
import ./roles { Role }
import ./screens { adopt_in, board_page, duty_page, has_alert, name_condition, outcome_page }
import ./terms

with scenarios

const release_ann = "Ann's account is disabled. Release them from Logic first."

test "nothing is adopted while an offer relies on a leaver's duty, until the head releases them" {
  play(() => {
    (term, (ann, ann_id)) = (spring(), invited("Ann"))
    term.offer(ann, logic, [])
    term.adopt()
    term.set_disabled(ann_id, true)
    term.offer(joined("Bo"), ethics, [logic])
    term.offer(joined("Cy"), exams, [])
    expect term.ids_with(:standing) == [ethics, exams]

    (board, lines) = (term.board(), term.history())
    expect term.head.send(term.adopting()) fails e and e.message == release_ann
    expect term.board() == board and term.history() == lines

    term.head.send(term.releasing(logic))
    expect term.ids_with(:blocked) == [ethics]
    term.adopt()
    expect term.ids_with(:adopted) == [exams]
  })
}

test "a chain leads through adopted offers, and accounts count as they are at the adoption" {
  play(() => {
    (term, (ann, ann_id)) = (spring(), invited("Ann"))
    term.offer(ann, logic, [])
    term.offer(joined("Bo"), ethics, [logic])
    term.adopt()
    term.offer(joined("Cy"), exams, [ethics])
    as_seen = term.adopting()

    term.set_disabled(ann_id, true)
    expect term.head.send(as_seen) fails e and e.message == release_ann
    expect term.ids_with(:adopted) == [logic, ethics]
    term.set_disabled(ann_id, false)
    term.head.send(as_seen)
    expect term.ids_with(:adopted) == [logic, ethics, exams]
  })
}

test "a leaver's duty that only a blocked offer relies on stops nothing" {
  play(() => {
    (term, (ann, ann_id)) = (spring(), invited("Ann"))
    term.offer(ann, logic, [])
    term.adopt()
    term.set_disabled(ann_id, true)
    term.offer(joined("Bo"), ethics, [logic, library])
    term.offer(joined("Cy"), exams, [])
    term.adopt()
    expect term.ids_with(:adopted) == [logic, exams] and term.ids_with(:blocked) == [ethics]
  })
}

const di_has_moved =
  "Di is now in the office. Decline their offer for Library first, or have them withdraw it."

test "someone in the office isn't bound, and what they were bound to before still counts" {
  play(() => {
    (term, (di, di_id)) = (spring(), invited("Di"))
    term.offer(di, logic, [])
    term.adopt()
    term.offer(di, library, [])
    term.set_role(di_id, :office)
    term.offer(joined("Bo"), ethics, [logic])

    expect term.head.send(term.adopting()) fails e and e.message == di_has_moved
    expect term.ids_with(:standing) == [ethics, library]
    di.send(term.withdrawing(library))
    term.adopt()
    expect term.ids_with(:adopted) == [logic, ethics]
  })
}

// Di is moved before Ann is enabled, so one of them is in the way at every moment.
test "an adoption that races changes to accounts sees them all at one moment" (_seed: sim.Seed) {
  set_time_limit(5m)
  play(() => {
    (term, (ann, ann_id), (di, di_id)) = (spring(), invited("Ann"), invited("Di"))
    term.offer(ann, logic, [])
    term.adopt()
    term.set_disabled(ann_id, true)
    term.offer(di, library, [logic])

    racing: List<List<ExportCall<()>>> = [
      [Server.people.set_role(di_id, :office), Server.people.set_disabled(ann_id, false)],
      [term.adopting(), term.adopting()],
    ]
    replies = simulate(only: [], () => {
      tasks.map_index(2, i => racing[i].map(call => term.head.post_call(call)))
    })

    refusals: List<Text> = [release_ann, "{release_ann} {di_has_moved}", di_has_moved]
    expect replies[0].all(reply => reply.status() < 300)
    expect replies[1].all(reply => refusals.has(reply.text_at("message")))
    expect term.ids_with(:adopted) == [logic]
  })
}

test "a lecturer is told only about the accounts behind marked offers" {
  play(() => {
    (term, (ann, ann_id), (di, di_id)) = (spring(), invited("Ann"), invited("Di"))
    term.offer(ann, logic, [])
    term.offer(di, library, [])
    term.adopt()
    for id in [copy ann_id, invited("Cy").1] { term.set_disabled(id, true) }
    term.set_role(di_id, :office)

    (bo, asking) = (joined("Bo"), Server.boards.absences(term.id))
    expect bo.send(asking).keys() == [ann_id]
    expect anonymous().send(asking) fails e and e.kind is :signed_out
    term.head.send(Server.terms.set_closed(term.id, true))
    expect bo.send(asking).is_empty()
  })
}

// ## Through the page

// Each mark in the list of duties, after its duty's title.
fn marks_in_list(tab: BrowserTab) -> List<Text> {
  titles = tab.texts(css("tbody tr:has(.absence) .row-link"))
  marks = tab.texts(css("tbody .absence"))
  List.filled_by(marks.size, i => Text("{titles[i]}: {marks[i]}"))
}

test "a lecturer and the head both see a leaver's duty before they rely on it" with test_tabs {
  play(() => {
    (term, (ann, ann_id)) = (spring(), invited("Ann"))
    term.offer(ann, logic, [])
    term.adopt()
    term.set_disabled(ann_id, true)
    warning = "This offer would rely on Ann's offer for Logic, but Ann's account is disabled."

    bo = duty_page(term, joined("Bo"), ethics)
    expect bo.count(css("#reliance")) == 0
    name_condition(bo, "Logic")
    expect bo.texts(css("#reliance p")) == [warning]
    bo.click("Make this offer")
    term.offer(joined("Cy"), exams, [])
    expect term.ids_with(:standing) == [ethics, exams]
    expect bo.texts(css("#conditions-named .absence")) == ["Account disabled"]
    bo.click("Change offer")
    expect bo.texts(css("#reliance p")) == [warning]

    bo.visit("/terms/{term.id}")
    expect marks_in_list(bo) == ["Logic: Account disabled"]
    bo.click("What stands")
    expect bo.texts(css("#obstacles li")) == ["Logic {release_ann}"]

    head = outcome_page(term, term.head)
    adopt_in(head)
    expect has_alert(head, release_ann)
    head.click(css("#obstacles a"))
    expect head.texts(css(".offer .absence")) == ["Account disabled"]
    expect head.is_visible("Release from this duty")
  })
}

test "a handover is advised only for an adopted duty that has an unmarked standby" with test_tabs {
  play(() => {
    (term, (ann, ann_id), (di, di_id), bo) = (spring(), invited("Ann"), invited("Di"), joined("Bo"))
    for duty in [logic, exams] { term.offer(ann, duty, []) }
    term.adopt()
    term.offer(ann, ethics, [logic, exams])
    for duty in [logic, ethics] { term.stand_by(di, duty, []) }
    term.set_disabled(ann_id, true)
    situation = each(0..3)
    if situation == 1 { term.set_disabled(di_id, true) }
    if situation == 2 { term.set_role(di_id, :office) }

    advice: List<Text> = [
      if situation == 0 {
        "Ann's account is disabled. Hand Logic over or release them first."
      } else {
        release_ann
      },
      "Ann's account is disabled. Decline their offer for Ethics first.",
      "Ann's account is disabled. Release them from Exams first.",
    ]
    expect term.adopt() fails e and e.message == advice.join(" ")
    tab = outcome_page(term, bo)
    expect tab.texts(css("#obstacles a + small")).sorted() == advice.sorted()
  })
}

test "an open screen follows the accounts, and the head's look stays good" with test_tabs {
  play(() => {
    (term, (ann, ann_id)) = (spring(), invited("Ann"))
    term.offer(ann, logic, [])
    term.offer(joined("Bo"), ethics, [logic])
    term.adopt()
    term.offer(joined("Cy"), exams, [ethics])
    head = outcome_page(term, term.head)

    term.set_disabled(ann_id, true)
    expect becomes_true(3s, () => head.texts(css("#obstacles li")) == ["Logic {release_ann}"])
    term.set_disabled(ann_id, false)
    expect becomes_true(3s, () => head.count(css("#obstacles")) == 0)
    wait(1s)
    adopt_in(head)
    expect term.ids_with(:adopted) == [logic, ethics, exams]
  })
}

test "a leaver's duty is marked even if it stops nothing, until the term is closed" with test_tabs {
  play(() => {
    (term, (ann, ann_id), bo) = (spring(), invited("Ann"), joined("Bo"))
    term.offer(ann, logic, [])
    term.adopt()
    term.set_disabled(ann_id, true)
    term.offer(bo, ethics, [logic, library])
    term.offer(joined("Cy"), exams, [])
    tab = outcome_page(term, bo)
    expect tab.is_visible("1 offer can stand") and tab.count(css("#obstacles")) == 0
    term.adopt()
    tab.click("Duties")
    expect marks_in_list(tab) == ["Logic: Account disabled"]

    // Ethics now stands, so in an open term Logic would be in the way.
    term.offer(bo, library, [])
    term.head.send(Server.terms.set_closed(term.id, true))
    for screen in ["", "/duties/{logic}", "/outcome"] {
      tab.visit("/terms/{term.id}{screen}")
      expect tab.has_text(css("main"), "Logic") and tab.count(css(".absence, #obstacles")) == 0
    }
  })
}

test "only the unadopted offers of someone in the office are marked" with test_tabs {
  play(() => {
    (term, (di, di_id)) = (spring(), invited("Di"))
    term.offer(di, logic, [])
    term.adopt()
    term.offer(di, library, [])
    term.set_role(di_id, :office)
    term.offer(joined("Bo"), ethics, [logic])

    tab = board_page(term, di)
    expect marks_in_list(tab) == ["Library: Now in the office"]
    tab.click("What stands")
    expect tab.texts(css("#obstacles li")) == ["Library {di_has_moved}"]
    tab.click(css("#obstacles a"))
    expect tab.texts(css(".offer .absence")) == ["Now in the office"]
    tab.click("Withdraw offer")
    tab.click("Withdraw")
    expect term.entry(library).status is :vacant
  })
}

test "a marked offer's page doesn't say that it will become binding" with test_tabs {
  play(() => {
    (term, (di, di_id), is_disabled) = (spring(), invited("Di"), each(true, false))
    term.offer(di, library, [])
    tab = duty_page(term, term.head, library)
    expect tab.texts(css(".offer .note"))
      == ["This offer stands. It becomes binding when the head adopts it."]

    if is_disabled { term.set_disabled(di_id, true) } else { term.set_role(di_id, :office) }
    wait(3s)
    reason = if is_disabled { "Di's account is disabled" } else { "Di is now in the office" }
    expect tab.texts(css(".offer .note"))
      == ["This offer stands. It can't be adopted, since {reason}."]
  })
}

test "a mark reaches screens that are already open, even a form to change the offer"
    with test_tabs {
  play(() => {
    (term, (di, di_id)) = (spring(), invited("Di"))
    term.offer(di, library, [])
    list = board_page(term, joined("Bo"))
    own = duty_page(term, di, library)
    own.click("Change offer")
    term.set_role(di_id, :office)
    wait(3s)
    expect marks_in_list(list) == ["Library: Now in the office"]
    expect own.is_visible("Now in the office") and own.is_visible("Withdraw offer")
  })
}

// ## Against a slow model

data Account { role: Role, is_disabled: Bool }

// Draws offers for the duties before Theses, adopting now and then. It then draws what has become
// of each lecturer's account, and returns those by name.
fn drawn_term(seed: sim.Seed) -> (TestTerm, Map<Text, Account>) {
  var rng = random.new(seed), accounts = Map<Text, Account>()
  (term, names) = (autumn(), ["Ann", "Bo", "Cy"])
  lecturers = names.map(name => invited(name))
  for duty in 1..theses {
    var conditions = List<DutyId>()
    if duty > 1 and rng.below(3) > 0 { conditions.push(duty - 1) }
    if rng.below(3) == 0 { conditions.push(1 + rng.below(theses)) }
    term.offer(lecturers[rng.below(3)].0, duty, conditions.filter(named => named != duty))
    if rng.below(3) == 0 and not term.ids_with(:standing).is_empty() { term.adopt() }
  }

  for i, name in names {
    drawn = Account { role: Role.all[rng.below(3)], is_disabled: rng.below(3) == 0 }
    term.set_role(lecturers[i].1, drawn.role)
    term.set_disabled(lecturers[i].1, drawn.is_disabled)
    accounts[name] = drawn
  }

  (term, accounts)
}

fn expected_mark(entry: Entry, accounts: Map<Text, Account>) -> Text? {
  found = try accounts.get(entry.lecturer())
  if found.is_disabled { return "Account disabled" }
  if found.role is :office and entry.status != :adopted { "Now in the office" } else { none }
}

test "the marks, the warnings and the refusal are right for any offers and accounts" (
  seed: sim.Seed,
) with test_tabs {
  set_time_limit(5m)
  play(() => {
    (term, accounts) = drawn_term(seed)
    (board, tab) = (term.board(), board_page(term, joined("Di")))
    marked = board.entries.filter(entry => expected_mark(entry, accounts) is not none)
    expect marks_in_list(tab)
      == marked.map(entry => Text("{entry.duty.title}: {expected_mark(entry, accounts) else ""}"))

    for entry in board.entries.filter(it => it.id != theses) {
      tab.visit("/terms/{term.id}/duties/{entry.id}")
      expect tab.texts(css(".offer .absence")).first() == expected_mark(entry, accounts)

      tab.visit("/terms/{term.id}/duties/{theses}")
      name_condition(tab, entry.duty.title)
      expect tab.texts(css("#reliance a"))
        == marked.filter(it => leads_to(board, entry, it)).map(it => Text(it.duty.title))
      tab.click(css(".chip-remove"))
    }

    standing = board.with_status(:standing)
    in_the_way = marked.filter(it => standing.any(start => leads_to(board, start, it)))
    tab.visit("/terms/{term.id}/outcome")
    expect tab.texts(css("#obstacles a")) == in_the_way.map(it => Text(it.duty.title))

    // The head is refused for just the reasons that everyone could read.
    (advice, reply) = (tab.texts(css("#obstacles small")), term.head.post_call(term.adopting()))
    expect (reply.status() < 300) == (in_the_way.is_empty() and not standing.is_empty())
    if in_the_way.is_empty() { return }
    refusal = reply.text_at("message")
    expect advice.all(line => refusal.contains(line)) and refusal.size == advice.join(" ").size
    expect term.board() == board
    for i, entry in in_the_way {
      expect advice[i].starts_with(entry.lecturer()) and advice[i].contains(entry.duty.title)
      expect advice[i].contains("disabled") == accounts[entry.lecturer()].is_disabled
      expect advice[i].contains(if entry.status is :adopted { "Release" } else { "Decline" })
    }
  })
}

test "whatever is ticked, the head is stopped by just what's listed, or binds just those" (
  seed: sim.Seed,
) with test_tabs {
  set_time_limit(5m)
  play(() => {
    (term, accounts) = drawn_term(seed)
    (board, lines) = (term.board(), term.history())
    (tab, standing) = (outcome_page(term, term.head), board.with_status(:standing))
    var rng = random.new(seed), ticked = List<Entry>(), unticked = List<Entry>()
    for entry in standing {
      if rng.below(3) > 0 {
        ticked.push(entry)
      } else {
        tab.click("Adopt {entry.duty.title}")
        unticked.push(entry)
      }
    }

    stranded = ticked.filter(start => unticked.any(it => leads_to(board, start, it)))
    marked = board.entries.filter(entry => expected_mark(entry, accounts) is not none)
    in_the_way = stranded + marked.filter(it => ticked.any(start => leads_to(board, start, it)))
    expect tab.texts(css("#obstacles a")) == in_the_way.map(it => Text(it.duty.title))
    expect tab.is_disabled("Adopt what stands") == ticked.is_empty()

    advice = tab.texts(css("#obstacles small"))
    reply = term.head.post_call(term.adopting(held_back: unticked.map(it => it.id)))
    expect (reply.status() < 300) == (in_the_way.is_empty() and not ticked.is_empty())
    if reply.status() < 300 {
      expect term.board().with_status(:standing) == unticked
      expect ticked.all(it => term.entry(it.id).status is :adopted)
      return
    }

    expect term.board() == board and term.history() == lines
    if ticked.is_empty() { return }
    refusal = reply.text_at("message")
    expect advice.all(line => refusal.contains(line)) and refusal.size == advice.join(" ").size
  })
}
