// What `State.rules` asks of each change to a term. None of this calls the code that makes those
// changes, so a slip there isn't repeated here.
import ./term { Term }

// All that can happen to a closed term is that it's reopened.
pub fn respects_closing(was: Term, now: Term) -> Bool {
  not was.is_closed or now == Term { ..was, is_closed: now.is_closed }
}
