// The head's list of duties.
import calls { Edit, Seen }
import server/backend { User }
import ../share/duty { Duty }
import ../share/settling { DutyId }
import ./access
import ./state { State }

export mutation add(user: User, edit db: State, term_id: Text, duty: Duty) -> DutyId {
  var term = access.term_to_change(db, user, term_id, :manage)
  id = term.add_duty(duty)
  db.terms.put(term_id, term)
  id
}

export mutation change(
  user: User,
  edit db: State,
  term_id: Text,
  duty_id: DutyId,
  wording: Edit<Duty>,
) -> Duty {
  var term = access.term_to_change(db, user, term_id, :manage)
  duty = wording.over(term.duty(duty_id))
  term.change_duty(duty_id, duty)
  db.terms.put(term_id, term)
  duty
}

export mutation remove(
  user: User,
  edit db: State,
  term_id: Text,
  duty_id: DutyId,
  seen: Seen<Duty>,
) {
  var term = access.term_to_change(db, user, term_id, :manage)
  seen.check_unchanged(term.duty(duty_id))
  term.remove_duty(duty_id)
  db.terms.put(term_id, term)
}
