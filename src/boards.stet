// What everyone sees of a term.
import unicode
import server/backend { User }
import ../share/board { Board, Entry, Offer }
import ../share/settling
import ./access
import ./account
import ./state { State }
import ./term { Term }

export query of_term(user: User, db: State, term_id: Text) -> Board {
  shown(db, term_id, access.term(db, user, term_id))
}

pub fn shown(db: State, id: Str, saved: Term) -> Board {
  set_aside = settling.settle(saved.needs())
  var entries = saved.duties.map((duty_id, duty) => Entry {
    id: duty_id,
    duty,
    status: saved.status_of(duty_id, set_aside),
    offer: saved.offers.get(duty_id).map(offer => shown_offer(db, offer)),
    set_aside_in: set_aside.get(duty_id),
    adopted_in: saved.adopted.get(duty_id),
  })

  entries.sort_by(entry => unicode.name_key(entry.duty.title))
  Board {
    id,
    name: saved.name,
    is_closed: saved.is_closed,
    offers_revision: saved.offers_revision,
    duties_revision: saved.duties_revision,
    entries,
  }
}

pub fn shown_offer(db: State, saved: term.Offer) -> Offer {
  Offer {
    lecturer_id: saved.lecturer_id,
    lecturer: account.name_of(db, saved.lecturer_id),
    pledge: saved.pledge,
  }
}
