// What the server saves, and the rules that it follows. Rows are held in memory, and each change is
// synced to a log on disk before the reply is sent.
import server/members
import server/saved_state
import server/store
import ../share/event { Event }
import ./history_rules
import ./likeness
import ./namesakes
import ./roles { Role }
import ./term { Term }
import ./term_rules

// A form shows the message that follows each `where`.
pub type UserName = Text
  where not it.is_blank() and it.char_count() <= 100, "Enter a name of up to 100 characters."

pub data Logged { actor_id: Text, at: Moment, event: Event }

// The exchange works in the open, so everyone who is signed in may see all of these rows.
pub type State {
  // By user id. Show these to others, and not email addresses.
  pub names: store.Table<Text, UserName> = store.Table(),
  pub terms: store.Table<Text, Term> = store.Table(),              // by id
  pub history: store.Table<(Text, Text), Logged> = store.Table(),  // by term id, then in order
}

pub State is store.Tables

pub const database = saved_state.Database<State>.new()

// Users sign in with an email address that they've shown is theirs. Their session is in a cookie.
pub const store_options: saved_state.Options = saved_state.Options {
  members: members.Options {
    token_transport: :cookie,
    names: :confirmed_emails,
    // So that a head who leaves can be removed by another.
    top_role: Role.head.rank(),
  },
}

pub State is saved_state.Stored {
  keeps_members = true
  keeps_jobs = true
  staff_role = Role.office.rank()  // The lowest rank for an export that takes `Staff`.

  // This runs after every change, whichever mutation, job or sign-up made it, and nothing is saved
  // if a rule is broken. `stet prove` also shows that none of them can break one.
  fn rules(before: State, after: State, edit tx: saved_state.Tx) {
    State { names, terms, history } = after
    is_head = tx.role >= Role.head.rank()

    only_own_name = names.all_changes(before.names, (member_id, _, _) => member_id == tx.user_id)
    kept_names = tx.keeps_rule(
      "only staff can set someone else's name",
      only_own_name or tx.role >= Role.office.rank(),
    )
    proved require kept_names

    // This isn't an invariant, since an earlier release may have saved a name twice.
    names_differ = names.all_changes(before.names, (member_id, was, now) => {
      name = now else return true
      was == name or not namesakes.is_taken(after, member_id, name)
    })

    kept_apart = tx.keeps_rule("nobody is given a colleague's name", names_differ)
    proved require kept_apart

    // Nor are these, since it may have saved a blank character.
    names_show = names.all_changes(before.names, (_, was, now) => {
      name = now else return true
      was == name or not likeness.has_blank(name)
    })

    kept_legible = tx.keeps_rule("no new name has a blank character", names_show)
    proved require kept_legible

    titles_show = terms.all_changes(before.terms, (_, was, now) => {
      term_rules.adds_no_blanks(was, now else return true)
    })

    kept_titles = tx.keeps_rule("no new title has a blank character", titles_show)
    proved require kept_titles

    only_offers = terms.all_changes(before.terms, (_, was, now) => {
      was is some(earlier)
        and now is some(later)
        and term_rules.changes_only_offers_and_standbys(earlier, later)
    })

    kept_terms = tx.keeps_rule("only the head manages terms", is_head or only_offers)
    proved require kept_terms

    writes_own = every_edit(before, after, (was, now) => {
      term_rules.writes_only_own_offers(was, now, tx.user_id, is_head)
    })

    kept_authors = tx.keeps_rule("nobody writes or replaces someone else's offer", writes_own)
    proved require kept_authors

    writes_own_standbys = every_edit(before, after, (was, now) => {
      term_rules.writes_only_own_standbys(was, now, tx.user_id)
    })

    kept_standbys = tx.keeps_rule("nobody writes someone else's standby", writes_own_standbys)
    proved require kept_standbys

    is_office = Role.office.rank() <= tx.role < Role.head.rank()
    writes_none = every_edit(before, after, term_rules.writes_no_offers_or_standbys)
    kept_office = tx.keeps_rule("the office makes no offers", not is_office or writes_none)
    proved require kept_office

    removes_own = every_edit(before, after, (was, now) => {
      term_rules.removes_only_own_offers_and_standbys(was, now, tx.user_id)
    })

    kept_offers =
      tx.keeps_rule("only the head removes someone else's offer", is_head or removes_own)
    proved require kept_offers

    counts_changes = every_edit(before, after, term_rules.counts_changes_to_offers_and_standbys)
    kept_count = tx.keeps_rule("every change to an offer is counted", counts_changes)
    proved require kept_count

    keeps_duties = every_edit(before, after, term_rules.keeps_duties_in_use)
    kept_duties = tx.keeps_rule("a duty doesn't change under an offer", keeps_duties)
    proved require kept_duties

    keeps_adopted = every_edit(before, after, term_rules.keeps_adopted_offers)
    kept_adopted = tx.keeps_rule("an adopted offer isn't reworded", keeps_adopted)
    proved require kept_adopted

    keeps_numbers = every_edit(before, after, term_rules.keeps_adoption_numbers)
    kept_numbers = tx.keeps_rule("an adoption isn't renumbered or backdated", keeps_numbers)
    proved require kept_numbers

    is_clean = every_edit(before, after, term_rules.hands_over_cleanly)
    kept_others = tx.keeps_rule("a handover frees one lecturer, and binds one", is_clean)
    proved require kept_others

    stays_adopted = every_edit(before, after, term_rules.reopens_only_what_relied)
    kept_standing = tx.keeps_rule("only what relied on a released offer is reopened", stays_adopted)
    proved require kept_standing

    is_staffed = every_edit(before, after, (was, now) => {
      term_rules.relies_on_no_leaver(was, now, tx.members)
    })

    kept_staffed = tx.keeps_rule("no adoption relies on a disabled account", is_staffed)
    proved require kept_staffed

    spares_office = every_edit(before, after, (was, now) => {
      term_rules.binds_nobody_in_office(was, now, tx.members)
    })

    kept_unbound = tx.keeps_rule("no adoption binds someone in the office", spares_office)
    proved require kept_unbound

    respects_closing = every_edit(before, after, term_rules.respects_closing)
    kept_closed = tx.keeps_rule("a closed term doesn't change", respects_closing)
    proved require kept_closed

    only_grows = history.all_old_rows(before.history, _ => false)
    kept_history = tx.keeps_rule("the history is only added to", only_grows)
    proved require kept_history

    is_recorded = terms.all_changes(before.terms, (id, was, now) => {
      changed = now else return true
      not term_rules.changes_offers_or_standbys(was else Term { name: changed.name }, changed)
        or history.count_under(id) == before.history.count_under(id) + 1
    })

    kept_record = tx.keeps_rule("a change to an offer leaves a line in the history", is_recorded)
    proved require kept_record

    is_signed = history.all_changes(before.history, (_, _, added) => {
      line = added else return true
      line.actor_id == tx.user_id and line.at == tx.now
    })

    kept_signature = tx.keeps_rule("a line says who added it, and when", is_signed)
    proved require kept_signature

    is_true = history.all_changes(before.history, ((id, _), _, added) => {
      line = added else return true
      before.terms.get(id) is some(was)
        and terms.get(id) is some(now)
        and history_rules.tells_the_change(line.event, was, now, before)
    })

    tx.guard_rule("a line says just what happened", is_true)
    if not tx.skips_proof {
      proved require if before.is_valid() { is_true }
    }

    // The line that ends `invariants` may rest on their guards. This one can't, so it shows that no
    // mutation ever trips them.
    if not tx.skips_proof {
      proved require if before.is_valid() { after.is_valid() }
    }
  }

  // This runs after every change too, and a new release tests it on all the terms that it finds.
  fn invariants(before: State, after: State, edit checks: saved_state.Checks) {
    duties_are_listed = every_saved(before, after, term_rules.offers_only_listed_duties)
    checks.guard_rule("an offer takes a listed duty, and names only others", duties_are_listed)

    conditions_are_met = every_saved(before, after, term_rules.meets_every_condition)
    checks.guard_rule("every adopted offer has its conditions met", conditions_are_met)

    standbys_are_sound = every_saved(before, after, term_rules.has_sound_standbys)
    checks.guard_rule("a standby could become its duty's offer", standbys_are_sound)

    proved require if before.is_valid() and checks.have_passed() { after.is_valid() }
  }
}

spec fn State.is_valid(self) -> Bool {
  every id: Text {
    if @terms.row(id) is some(saved) { term_rules.is_valid(saved) }
  }
}

pub proof fn new_state_is_valid() { claim State {}.is_valid() }

// Whether the rule allows what has happened to each term. A new term is compared with an empty one,
// and no term may be removed.
fn every_edit(before: State, after: State, rule: fn(Term, Term) -> Bool) -> Bool {
  after.terms.all_changes(before.terms, (_, was, now) => {
    changed = now else return false
    rule(was else Term { name: changed.name }, changed)
  })
}

// Whether the rule holds of each term that has been added or edited.
fn every_saved(before: State, after: State, rule: fn(Term) -> Bool) -> Bool {
  after.terms.all_changes(before.terms, (_, _, now) => rule(now else return true))
}
