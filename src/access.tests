import server/access_test { Customer }
import server/scenarios { anonymous }
import server/two_worlds
import ./account { joined, signed_in }
import ./faculty { autumn, ethics, exams, library, logic, on_condition, theses }
import ./main { play }
import ./people { invited }
import ./terms

// The whole faculty works on the same terms, so this only checks what each role may call. It finds
// each export by itself, and one that's added later is refused unless it's listed below.
test "each route refuses those whose role isn't enough" with scenarios {
  set_time_limit(5m)

  // Nobody joins by themselves, so no call to that can work. account.tests checks the refusal.
  access_test.run(play, set_up_users, [:shared("/*"), :untested("/_calls/account/join")])
}

// The test above lets a `:shared` route send anything. This one plays a scene twice, changing only
// a secret, and fails if any route then sends an outsider something different.
test "only staff can tell what a member's email address is" with scenarios {
  set_time_limit(5m)
  two_worlds.run(play, worlds => {
    (admin, (bo, _)) = (signed_in("admin"), invited("bo"))
    _ = worlds.secretly_either(
      owner: admin,
      outsiders: [bo, anonymous()],
      () => admin.post_call(Server.people.invite("Ann", "ann@example.com", :lecturer)),
      () => admin.post_call(Server.people.invite("Ann", "amy@example.com", :lecturer)),
    )
  })
}

const not_for_lecturers = """
  /_calls/* except /_calls/account/* /_calls/reset/* /_calls/session /_calls/sign_out
  /_calls/terms/list /_calls/boards/* /_calls/history/* /_calls/offers/* /_calls/standbys/*
  """

const not_for_the_office = """
  /_calls/* except /_calls/account/* /_calls/reset/* /_calls/session /_calls/sign_out
  /_calls/terms/list /_calls/boards/* /_calls/history/* /_calls/offers/withdraw
  /_calls/standbys/withdraw
  /_calls/people/list /_calls/people/invite /_calls/people/withdraw /_calls/people/set_disabled
  """

// This is called twice, on one server.
fn set_up_users(name: Str) -> Customer {
  (lecturer, signed_out, head) = (joined(name), joined("old-{name}"), signed_in("admin"))
  expect signed_out.post("/_calls/sign_out", "").status() == 204
  ((clerk, _), (leaver, leaver_id)) =
    (invited("clerk-{name}", :office), invited("left-{name}", :head))
  head.send(Server.people.set_disabled(leaver_id, true))

  // The test copies these calls, since it couldn't make up ones that work.
  term = autumn(name: name)
  for duty in [logic, ethics, exams] { term.offer(head, duty, []) }
  term.offer(head, theses, [logic, library])
  _ = head.send(term.changing(theses, [ethics, library]))
  _ = head.send(Server.terms.start("After {name}", term.id))
  _ = head.send(term.changing(logic, [ethics]))
  head.send(term.withdrawing(exams))
  term.adopt()
  head.send(term.releasing(ethics))
  head.send(term.declining(logic))
  term.stand_by(lecturer, theses, [exams, logic])
  _ = lecturer.send(term.changing_standby(theses, name, on_condition([exams, ethics])))
  lecturer.send(term.withdrawing_standby(theses, name))
  term.stand_by(lecturer, theses, [])
  head.send(term.declining_standby(theses, name))
  term.stand_by(lecturer, theses, [])
  term.bring_in(theses, name)
  Customer {
    people: [head, copy lecturer, copy clerk],
    refused: [
      (signed_out, "/_calls/account/me"),
      (lecturer, not_for_lecturers),
      (clerk, not_for_the_office),
      (
        leaver,
        "/_calls/* except /_calls/account/sign_in /_calls/reset/* /_calls/session /_calls/sign_out",
      ),
    ],
  }
}
