// Offers from people who have left, or have moved to the office.
import calls { ExportCall }
import sim
import tasks
import server/scenarios
import ./account { joined }
import ./faculty { ethics, exams, library, logic, spring }
import ./history
import ./main { play }
import ./people { invited }

with scenarios

const release_ann = "Ann's account is disabled. Release them from Logic first."

test "nothing is adopted while an offer relies on a leaver's duty, until the head releases them" {
  play(() => {
    (term, (ann, ann_id)) = (spring(), invited("Ann"))
    term.offer(ann, logic, [])
    term.adopt()
    term.set_disabled(ann_id, true)
    term.offer(joined("Bo"), ethics, [logic])
    term.offer(joined("Cy"), exams, [])
    expect term.ids_with(:standing) == [ethics, exams]

    (board, lines) = (term.board(), term.head.send(Server.history.of_term(term.id)))
    expect term.head.send(term.adopting()) fails e and e.message == release_ann
    expect term.board() == board and term.head.send(Server.history.of_term(term.id)) == lines

    term.head.send(term.releasing(logic))
    expect term.ids_with(:blocked) == [ethics]
    term.adopt()
    expect term.ids_with(:adopted) == [exams]
  })
}

test "a chain leads through adopted offers, and accounts count as they are at the adoption" {
  play(() => {
    (term, (ann, ann_id)) = (spring(), invited("Ann"))
    term.offer(ann, logic, [])
    term.offer(joined("Bo"), ethics, [logic])
    term.adopt()
    term.offer(joined("Cy"), exams, [ethics])
    as_seen = term.adopting()

    term.set_disabled(ann_id, true)
    expect term.head.send(as_seen) fails e and e.message == release_ann
    expect term.ids_with(:adopted) == [logic, ethics]
    term.set_disabled(ann_id, false)
    term.head.send(as_seen)
    expect term.ids_with(:adopted) == [logic, ethics, exams]
  })
}

test "a leaver's duty that only a blocked offer relies on stops nothing" {
  play(() => {
    (term, (ann, ann_id)) = (spring(), invited("Ann"))
    term.offer(ann, logic, [])
    term.adopt()
    term.set_disabled(ann_id, true)
    term.offer(joined("Bo"), ethics, [logic, library])
    term.offer(joined("Cy"), exams, [])
    term.adopt()
    expect term.ids_with(:adopted) == [logic, exams] and term.ids_with(:blocked) == [ethics]
  })
}

const di_has_moved =
  "Di is now in the office. Decline their offer for Library first, or have them withdraw it."

test "someone in the office isn't bound, and what they were bound to before still counts" {
  play(() => {
    (term, (di, di_id)) = (spring(), invited("Di"))
    term.offer(di, logic, [])
    term.adopt()
    term.offer(di, library, [])
    term.set_role(di_id, :office)
    term.offer(joined("Bo"), ethics, [logic])

    expect term.head.send(term.adopting()) fails e and e.message == di_has_moved
    expect term.ids_with(:standing) == [ethics, library]
    di.send(term.withdrawing(library))
    term.adopt()
    expect term.ids_with(:adopted) == [logic, ethics]
  })
}

// Di is moved before Ann is enabled, so one of them is in the way at every moment.
test "an adoption that races changes to accounts sees them all at one moment" (_seed: sim.Seed) {
  set_time_limit(5m)
  play(() => {
    (term, (ann, ann_id), (di, di_id)) = (spring(), invited("Ann"), invited("Di"))
    term.offer(ann, logic, [])
    term.adopt()
    term.set_disabled(ann_id, true)
    term.offer(di, library, [logic])

    racing: List<List<ExportCall<()>>> = [
      [Server.people.set_role(di_id, :office), Server.people.set_disabled(ann_id, false)],
      [term.adopting(), term.adopting()],
    ]
    replies = simulate(only: [], () => {
      tasks.map_index(2, i => racing[i].map(call => term.head.post_call(call)))
    })

    refusals: List<Text> = [release_ann, "{release_ann} {di_has_moved}", di_has_moved]
    expect replies[0].all(reply => reply.status() < 300)
    expect replies[1].all(reply => refusals.has(reply.text_at("message")))
    expect term.ids_with(:adopted) == [logic]
  })
}
