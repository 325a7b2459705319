// Listing the terms, and starting one.
import calls
import unicode
import server/backend { Tx, User }
import ./access
import ./state { State }
import ./term { Term }

pub type TermName = term.TermName

pub data TermSummary { key id: Text, name: Text }

export query list(user: User, db: State) -> List<TermSummary> {
  access.all_terms(db, user).map(((id, saved)) => TermSummary { id, name: saved.name })
}

// Returns the new term's id.
export mutation start(user: User, edit db: State, edit tx: Tx, name: TermName) -> Text {
  access.check_is_head(user)
  check_name_is_free(db, name)
  id = tx.new_id()
  db.terms.insert(id, Term { name })
  id
}

fn check_name_is_free(db: State, name: Str) {
  for row in db.terms.all() {
    if unicode.name_key(row.value().name) == unicode.name_key(name) {
      fail calls.invalid("There's already a term with that name.", field: "name")
    }
  }
}
