// Listing the terms, and starting, renaming and closing one.
import calls { Edit }
import server/backend { Tx, User }
import ../share/board { Tally }
import ../share/duty { TermName }
import ./access
import ./boards
import ./likeness
import ./state { State }
import ./term { Term }

pub data TermSummary { key id: Text, name: Text, is_closed: Bool, tally: Tally }

export query list(user: User, db: State) -> List<TermSummary> {
  access.all_terms(db, user).map(((id, saved)) => TermSummary {
    id,
    name: saved.name,
    is_closed: saved.is_closed,
    tally: boards.shown(db, id, saved).tally(),
  })
}

// Returns the new term's id. `copy_from` is a term whose duties it starts with.
export mutation start(
  user: User,
  edit db: State,
  edit tx: Tx,
  name: TermName,
  copy_from: Text? = none,
) -> Text {
  access.permit(user, :manage)
  id = tx.new_id()
  likeness.check_adds_no_blank(none, name, field: "name")
  check_name_is_free(db, id, name)
  var started = Term { name }
  if copy_from is some(earlier_id) {
    earlier = access.term(db, user, earlier_id)
    started.duties = earlier.duties
    started.last_duty_id = earlier.last_duty_id
  }

  db.terms.insert(id, started)
  id
}

export mutation rename(
  user: User,
  edit db: State,
  term_id: Text,
  name: Edit<TermName>,
) -> TermName {
  saved = access.term_to_change(db, user, term_id, :manage)
  new_name = name.over(saved.name)
  likeness.check_adds_no_blank(saved.name, new_name)
  check_name_is_free(db, term_id, new_name)
  db.terms.put(term_id, Term { ..saved, name: new_name })
  new_name
}

export mutation set_closed(user: User, edit db: State, term_id: Text, is_closed: Bool) {
  access.permit(user, :manage)
  db.terms.put(term_id, Term { ..access.term(db, user, term_id), is_closed })
}

fn check_name_is_free(db: State, id: Str, name: Str) {
  for row in db.terms.all() {
    if row.key() != id and likeness.key(row.value().name) == likeness.key(name) {
      fail calls.invalid("There's already a term with that name.", field: "name")
    }
  }
}
