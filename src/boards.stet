// What everyone sees of a term.
import unicode
import server/backend { User }
import ../share/board { Board, Entry }
import ./access
import ./state { State }

export query of_term(user: User, db: State, term_id: Text) -> Board {
  term = access.term(db, user, term_id)
  var entries = term.duties.map((id, duty) => Entry { id, duty })
  entries.sort_by(entry => unicode.name_key(entry.duty.title))
  Board { id: term_id, name: term.name, is_closed: term.is_closed, entries }
}
