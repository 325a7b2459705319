// Why an equal revision is enough. The rules judge one change at a time, and this follows them from
// the term that the head looked at to the one that they adopt in. None of it is ever run.
import ../share/settling { DutyId }
import ./term { StandbyId, Term }
import ./term_rules { counts_changes_to_offers_and_standbys, keeps_duties_in_use }

// `versions` is a term as it was after each of any number of saved changes.
pub proof fn same_revision_same_offers(versions: [Term]) {
  require versions.size > 0
  require every i in 1..versions.size { is_allowed(versions[i - 1], versions[i]) }

  claim is_unchanged_or_newer(versions[0], versions[versions.size - 1])

  if versions.size > 1 {
    same_revision_same_offers(versions[..versions.size - 1])
    one_more_change(versions[0], versions[versions.size - 2], versions[versions.size - 1])
  }
}

// So the offers that stood on the board are the ones that are adopted.
pub proof fn same_offers_stand_alike(was: Term, now: Term) {
  require has_same_offers(was, now)

  claim every duty: DutyId { now.is_ready(duty) == was.is_ready(duty) }

  prove every group: [DutyId] { now.could_stand(group) == was.could_stand(group) }
}

proof fn one_more_change(first: Term, was: Term, now: Term) {
  require is_unchanged_or_newer(first, was) and is_allowed(was, now)

  claim is_unchanged_or_newer(first, now)
}

spec fn is_allowed(was: Term, now: Term) -> Bool {
  counts_changes_to_offers_and_standbys(was, now) and keeps_duties_in_use(was, now)
}

spec fn is_unchanged_or_newer(was: Term, now: Term) -> Bool {
  now.offers_revision > was.offers_revision
    or (now.offers_revision == was.offers_revision and has_same_offers(was, now))
}

// The same offers are open, the same are adopted, the same standbys wait, and the duties that they
// take read the same.
spec fn has_same_offers(was: Term, now: Term) -> Bool {
  (every id: StandbyId {
    now.standbys.get(id) == was.standbys.get(id)
      and if was.standbys.has(id) and was.duties.get(id.0) is some(duty) {
        now.duties.get(id.0) == duty
      }
  })
    and every id: DutyId {
      now.offers.get(id) == was.offers.get(id)
        and now.adopted.get(id) == was.adopted.get(id)
        and if was.offers.has(id) and was.duties.get(id) is some(duty) {
          now.duties.get(id) == duty
        }
    }
}
