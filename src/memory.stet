// Keeps memory free for bans. The store refuses most additions once 75% of the limit is in use, and
// little above that is certain to work. So everything but a ban is refused sooner, and the more
// urgent it is, the later.
import error
import serving

// The gaps are for calls that are let in together, and for a restart that needs a little more. The
// last, up to 75, is also for rewriting the journal, of which any change may have to do a part.
pub table Need | percent: Int {
  manifest     | 62
  developer    | 64  // anything else that a developer adds, including their account
  long_list    | 68  // staff's
  ruling       | 70  // a decision, a verdict or a short list
}

// The need of a change by staff that saves this many paths.
pub fn staff_need(path_count: Int) -> Need {
  if path_count > 100 { :long_list } else { :ruling }
}

// A change can't call this, so ask just before it. Refuse inside it, so that other refusals come
// first, and a repeat under an idempotency key still gets its first reply.
pub fn has_room(need: Need) -> Bool { not serving.lasts_past(need.percent, 0) }

// A Frozen counts as stored data at once, so many that were about to be refused could stop a ban.
pub fn freeze_if_room<T: Owned>(need: Need, take value: T) -> Frozen<T>? {
  if has_room(need) { Frozen.of(value) } else { none }
}

pub fn full() -> error.Error {
  error.new(507, "The memory that's left is kept for bans. Raise STET_MEMORY.", code: "memory")
}
