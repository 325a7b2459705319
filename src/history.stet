// Recording what happens to a term's offers, and reading it back.
import server/backend { Tx, User }
import ../share/board { Board, Entry, Offer }
import ../share/event { Adoption, Event, Mention }
import ../share/prospects
import ../share/settling { DutyId }
import ./access
import ./account
import ./state { Logged, State }

pub data Line { key id: Text, actor: Text, at: Moment, event: Event }

// `next` is what to pass as `before` for the following page, if there is one.
pub data HistoryPage { lines: List<Line>, next: Text? }

const page_size = 40

// Gives the newest events first.
export query of_term(user: User, db: State, term_id: Text, before: Text? = none) -> HistoryPage {
  _ = access.term(db, user, term_id)
  newest_first = db.history.all().under(term_id).reversed()
  page = newest_first.page(before else "", page_size, (key, logged) => Line {
    id: key.1,
    actor: account.name_of(db, logged.actor_id),
    at: logged.at,
    event: logged.event.map_mentions(listed => with_todays_name(db, listed)),
  })

  HistoryPage { lines: page.items, next: page.next }
}

fn with_todays_name(db: State, listed: Mention) -> Mention {
  lecturer_id = listed.lecturer_id else return listed
  Mention { ..listed, lecturer: account.name_of(db, lecturer_id) }
}

pub fn record(edit db: State, edit tx: Tx, term_id: Str, take event: Event) {
  db.history.insert((term_id, tx.new_id()), Logged { actor_id: tx.user_id, at: tx.now, event })
}

pub fn mention(board: Board, duty: DutyId) -> Mention {
  claim quotes(result, board, duty)

  describe(board, board.entry(duty))
}

pub fn mention_each(board: Board, duties: [DutyId]) -> List<Mention> {
  claim quotes_each(result, board, duties)

  duties.map(duty => mention(board, duty))
}

// `board` shows the term just before the adoption.
pub fn adoption(board: Board, held_back: Set<DutyId>, number: Int) -> Event {
  claim quotes_adoption(result, board, held_back, number)

  taken = mention_all(board, prospects.ticked(board, held_back))
  blocked = mention_all(board, board.with_status(:blocked))
  held = mention_all(board, prospects.unticked(board, held_back))
  Event.of_adoption(number, taken, blocked, held)
}

fn mention_all(board: Board, entries: [Entry]) -> List<Mention> {
  claim quotes_all(result, board, entries)

  entries.map(entry => describe(board, entry))
}

pub fn mention_standby(board: Board, duty: DutyId, standby: Offer) -> Mention {
  claim quotes_standby(result, board, duty, standby)

  describe(board, board.entry(duty).taken_by(standby))
}

fn describe(board: Board, entry: Entry) -> Mention {
  claim is_mention_of(result, board, entry)

  Mention {
    duty: entry.duty.title,
    lecturer: entry.lecturer(),
    lecturer_id: entry.offer?.lecturer_id,
    conditions: board.conditions_of(entry).map(named => Text(named.duty.title)),
    unmet: board.unmet_conditions_of(entry).map(named => Text(named.duty.title)),
  }
}

// Whether it has the entry's title, its lecturer, and the titles of its conditions.
pub spec fn is_mention_of(listed: Mention, board: Board, entry: Entry) -> Bool {
  opaque

  listed.duty == entry.duty.title
    and listed.lecturer == entry.lecturer()
    and listed.lecturer_id == entry.offer?.lecturer_id
    and (every title in listed.conditions {
      any named in board.entries { entry.names(named.id) and named.duty.title == title }
    })
    and every named in board.entries {
      if entry.names(named.id) { listed.conditions.has(named.duty.title) }
    }
}

pub spec fn quotes(listed: Mention, board: Board, duty: DutyId) -> Bool {
  any entry in board.entries { entry.id == duty and is_mention_of(listed, board, entry) }
}

pub spec fn quotes_standby(listed: Mention, board: Board, duty: DutyId, standby: Offer) -> Bool {
  any entry in board.entries {
    entry.id == duty and is_mention_of(listed, board, entry.taken_by(standby))
  }
}

pub spec fn quotes_each(mentions: [Mention], board: Board, duties: [DutyId]) -> Bool {
  mentions.size == duties.size
    and every i in 0..duties.size { quotes(mentions[i], board, duties[i]) }
}

pub spec fn quotes_adoption(
  event: Event,
  board: Board,
  held_back: Set<DutyId>,
  number: Int,
) -> Bool {
  opaque

  event.as_adoption() is some(line)
    and line.number == number
    and quotes_groups(line, board, held_back)
}

pub spec fn quotes_groups(line: Adoption, board: Board, held_back: Set<DutyId>) -> Bool {
  quotes_all(line.taken, board, prospects.ticked(board, held_back))
    and quotes_all(line.blocked, board, board.with_status(:blocked))
    and quotes_all(line.held_back, board, prospects.unticked(board, held_back))
}

// Whether these are just the offers of those entries.
pub spec fn quotes_all(mentions: [Mention], board: Board, entries: [Entry]) -> Bool {
  (every listed in mentions {
    any entry in entries { is_mention_of(listed, board, entry) }
  })
    and every entry in entries {
      any listed in mentions { is_mention_of(listed, board, entry) }
    }
}
