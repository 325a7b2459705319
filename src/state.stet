// What the server saves, and the rules that it follows. Rows are held in memory, and each change is
// synced to a log on disk before the reply is sent.
import server/members
import server/saved_state
import server/store
import ../share/event { Event }
import ./history_rules
import ./likeness
import ./namesakes
import ./roles { Role }
import ./term { Term }
import ./term_rules

// A form shows the message that follows each `where`.
pub type UserName = Text
  where not it.is_blank() and it.char_count() <= 100, "Enter a name of up to 100 characters."

pub data Logged { actor_id: Text, at: Moment, event: Event }

// The exchange works in the open, so everyone who is signed in may see all of these rows.
pub type State {
  // By user id. Show these to others, and not email addresses.
  pub names: store.Table<Text, UserName> = store.Table(),
  pub terms: store.Table<Text, Term> = store.Table(),              // by id
  pub history: store.Table<(Text, Text), Logged> = store.Table(),  // by term id, then in order
}

pub State is store.Tables

pub const database = saved_state.Database<State>.new()

// Users sign in with an email address that they've shown is theirs. Their session is in a cookie.
pub const store_options: saved_state.Options = saved_state.Options {
  members: members.Options {
    token_transport: :cookie,
    names: :confirmed_emails,
    // So that a head who leaves can be removed by another.
    top_role: Role.head.rank(),
  },
}

pub State is saved_state.Stored {
  keeps_members = true
  keeps_jobs = true
  staff_role = Role.office.rank()  // The lowest rank for an export that takes `Staff`.

  // This runs after every change, whichever mutation or job made it, and nothing is saved
  // if a rule is broken. `stet prove` also shows that none of them can break one.
  fn rules(before: State, after: State, edit tx: saved_state.Tx) {
    State { names: _, terms: _, history: _ } = after  // A new table has to be listed here.
    keep_name_rules(before, after, edit tx)
    keep_access_rules(before, after, edit tx)
    keep_term_rules(before, after, edit tx)
    keep_adoption_rules(before, after, edit tx)
    keep_history_rules(before, after, edit tx)

    // `invariants` only proves that a change which passes its guards leaves the terms valid. This
    // proves it without those guards, so no mutation is ever refused by one.
    if not tx.skips_proof {
      proved require if before.is_valid() { after.is_valid() }
    }
  }

  // This runs after every change too, and a new release tests it on all the terms that it finds.
  fn invariants(before: State, after: State, edit checks: saved_state.Checks) {
    duties_are_listed = every_saved(before, after, term_rules.offers_only_listed_duties)
    checks.guard_rule("an offer takes a listed duty, and names only others", duties_are_listed)

    conditions_are_met = every_saved(before, after, term_rules.meets_every_condition)
    checks.guard_rule("every adopted offer has its conditions met", conditions_are_met)

    standbys_are_sound = every_saved(before, after, term_rules.has_sound_standbys)
    checks.guard_rule("a standby could become its duty's offer", standbys_are_sound)

    proved require if before.is_valid() and checks.have_passed() { after.is_valid() }
  }
}

spec fn State.is_valid(self) -> Bool {
  every id: Text {
    if @terms.row(id) is some(saved) { term_rules.is_valid(saved) }
  }
}

pub proof fn new_state_is_valid() { claim State {}.is_valid() }

// Below, `keeps_rule` checks a rule as the change is saved, and the `proved require` after it has
// `stet prove` show that no change can break that rule.

// These judge only the names and titles that a change adds or edits. They can't be invariants,
// since an earlier release may have saved a name twice, or with a blank character.
fn keep_name_rules(before: State, after: State, edit tx: saved_state.Tx) {
  sets_own_name =
    after.names.all_changes(before.names, (member_id, _, _) => member_id == tx.user_id)
  kept_sets_own_name = tx.keeps_rule(
    "only staff can set someone else's name",
    sets_own_name or tx.role >= Role.office.rank(),
  )
  proved require kept_sets_own_name

  names_differ = after.names.all_changes(before.names, (member_id, was, now) => {
    name = now else return true
    was == name or not namesakes.is_taken(after, member_id, name)
  })

  kept_names_differ = tx.keeps_rule("nobody is given a colleague's name", names_differ)
  proved require kept_names_differ

  no_blank_names = after.names.all_changes(before.names, (_, was, now) => {
    name = now else return true
    was == name or not likeness.has_blank(name)
  })

  kept_no_blank_names = tx.keeps_rule("no new name has a blank character", no_blank_names)
  proved require kept_no_blank_names

  no_blank_titles = after.terms.all_changes(before.terms, (_, was, now) => {
    term_rules.adds_no_blanks(was, now else return true)
  })

  kept_no_blank_titles = tx.keeps_rule("no new title has a blank character", no_blank_titles)
  proved require kept_no_blank_titles
}

// Who may change which parts of a term.
fn keep_access_rules(before: State, after: State, edit tx: saved_state.Tx) {
  is_head = tx.role >= Role.head.rank()
  is_office = Role.office.rank() <= tx.role < Role.head.rank()

  manages_nothing = after.terms.all_changes(before.terms, (_, was, now) => {
    was is some(earlier)
      and now is some(later)
      and term_rules.changes_only_offers_and_standbys(earlier, later)
  })

  kept_only_head_manages = tx.keeps_rule("only the head manages terms", is_head or manages_nothing)
  proved require kept_only_head_manages

  writes_own_offers = every_edit(before, after, (was, now) => {
    term_rules.writes_only_own_offers(was, now, tx.user_id, is_head)
  })

  kept_writes_own_offers =
    tx.keeps_rule("nobody writes or replaces someone else's offer", writes_own_offers)
  proved require kept_writes_own_offers

  writes_own_standbys = every_edit(before, after, (was, now) => {
    term_rules.writes_only_own_standbys(was, now, tx.user_id)
  })

  kept_writes_own_standbys =
    tx.keeps_rule("nobody writes someone else's standby", writes_own_standbys)
  proved require kept_writes_own_standbys

  writes_nothing = every_edit(before, after, term_rules.writes_no_offers_or_standbys)
  kept_office_writes_nothing =
    tx.keeps_rule("the office makes no offers", not is_office or writes_nothing)
  proved require kept_office_writes_nothing

  removes_own = every_edit(before, after, (was, now) => {
    term_rules.removes_only_own_offers_and_standbys(was, now, tx.user_id)
  })

  kept_only_head_removes =
    tx.keeps_rule("only the head removes someone else's offer", is_head or removes_own)
  proved require kept_only_head_removes
}

// What keeps a term from changing behind anyone's back.
fn keep_term_rules(before: State, after: State, edit tx: saved_state.Tx) {
  changes_are_counted = every_edit(before, after, term_rules.counts_changes_to_offers_and_standbys)
  kept_changes_are_counted =
    tx.keeps_rule("every change to an offer is counted", changes_are_counted)
  proved require kept_changes_are_counted

  used_duties_stay = every_edit(before, after, term_rules.keeps_duties_in_use)
  kept_used_duties_stay = tx.keeps_rule("a duty doesn't change under an offer", used_duties_stay)
  proved require kept_used_duties_stay

  closed_terms_stay = every_edit(before, after, term_rules.respects_closing)
  kept_closed_terms_stay = tx.keeps_rule("a closed term doesn't change", closed_terms_stay)
  proved require kept_closed_terms_stay
}

// Who may be bound, and what may happen to an offer once it's adopted.
fn keep_adoption_rules(before: State, after: State, edit tx: saved_state.Tx) {
  adopted_words_stay = every_edit(before, after, term_rules.keeps_adopted_offers)
  kept_adopted_words_stay = tx.keeps_rule("an adopted offer isn't reworded", adopted_words_stay)
  proved require kept_adopted_words_stay

  numbers_stay = every_edit(before, after, term_rules.keeps_adoption_numbers)
  kept_numbers_stay = tx.keeps_rule("an adoption isn't renumbered or backdated", numbers_stay)
  proved require kept_numbers_stay

  handover_is_clean = every_edit(before, after, term_rules.hands_over_cleanly)
  kept_handover_is_clean =
    tx.keeps_rule("a handover frees one lecturer, and binds one", handover_is_clean)
  proved require kept_handover_is_clean

  reopens_only_dependents = every_edit(before, after, term_rules.reopens_only_what_relied)
  kept_reopens_only_dependents =
    tx.keeps_rule("only what relied on a released offer is reopened", reopens_only_dependents)
  proved require kept_reopens_only_dependents

  relies_on_no_leaver = every_edit(before, after, (was, now) => {
    term_rules.relies_on_no_leaver(was, now, tx.members)
  })

  kept_relies_on_no_leaver =
    tx.keeps_rule("no adoption relies on a disabled account", relies_on_no_leaver)
  proved require kept_relies_on_no_leaver

  office_is_unbound = every_edit(before, after, (was, now) => {
    term_rules.binds_nobody_in_office(was, now, tx.members)
  })

  kept_office_is_unbound =
    tx.keeps_rule("no adoption binds someone in the office", office_is_unbound)
  proved require kept_office_is_unbound
}

// Each change to offers or standbys adds one true line, and no line is ever changed.
fn keep_history_rules(before: State, after: State, edit tx: saved_state.Tx) {
  history_only_grows = after.history.all_old_rows(before.history, _ => false)
  kept_history_only_grows = tx.keeps_rule("the history is only added to", history_only_grows)
  proved require kept_history_only_grows

  change_has_line = after.terms.all_changes(before.terms, (id, was, now) => {
    changed = now else return true
    not term_rules.changes_offers_or_standbys(was else Term { name: changed.name }, changed)
      or after.history.count_under(id) == before.history.count_under(id) + 1
  })

  kept_change_has_line =
    tx.keeps_rule("a change to an offer leaves a line in the history", change_has_line)
  proved require kept_change_has_line

  line_is_signed = after.history.all_changes(before.history, (_, _, added) => {
    line = added else return true
    line.actor_id == tx.user_id and line.at == tx.now
  })

  kept_line_is_signed = tx.keeps_rule("a line says who added it, and when", line_is_signed)
  proved require kept_line_is_signed

  line_is_true = after.history.all_changes(before.history, ((id, _), _, added) => {
    line = added else return true
    before.terms.get(id) is some(was)
      and after.terms.get(id) is some(now)
      and history_rules.tells_the_change(line.event, was, now, before)
  })

  // This one's proof needs the terms to have been valid, which `keeps_rule` has no room for.
  tx.guard_rule("a line says just what happened", line_is_true)
  if not tx.skips_proof {
    proved require if before.is_valid() { line_is_true }
  }
}

// Whether the rule allows what has happened to each term. A new term is compared with an empty one,
// and no term may be removed.
fn every_edit(before: State, after: State, rule: fn(Term, Term) -> Bool) -> Bool {
  after.terms.all_changes(before.terms, (_, was, now) => {
    changed = now else return false
    rule(was else Term { name: changed.name }, changed)
  })
}

// Whether the rule holds of each term that has been added or edited.
fn every_saved(before: State, after: State, rule: fn(Term) -> Bool) -> Bool {
  after.terms.all_changes(before.terms, (_, _, now) => rule(now else return true))
}
