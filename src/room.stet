// Keeps memory and disk free for bans, by refusing every other addition before the store would.
import error
import file_details
import io
import serving
import settings
import unix { FileInfo }

// The store refuses most additions once 75% of the memory limit is in use, and little above that is
// certain to work. The gaps are for calls that are let in together, and for a restart that needs a
// little more. The last, up to 75, is also for rewriting the journal, which any change may help do.
pub table Need | memory_percent: Int {
  manifest     | 62
  developer    | 64  // anything else that a developer adds, including their account
  long_list    | 68  // staff's
  ruling       | 70  // a decision, a verdict or a short list
}

// The need of a change by staff that saves this many paths.
pub fn staff_need(path_count: Int) -> Need {
  if path_count > 100 { :long_list } else { :ruling }
}

pub type Room = enough | short_of_memory | short_of_disk

// A change can't call this, so ask just before it. Refuse inside it, so that other refusals come
// first, and a repeat under an idempotency key still gets its first reply.
pub fn room_for(need: Need) -> Room {
  // If the disk can't be measured, the store is left to find out whether it can be written.
  if need is not :ruling and (is_disk_short() catch _ { false }) { return :short_of_disk }

  // This comes last, so that nothing waits between it and a `freeze`.
  if serving.lasts_past(need.memory_percent, 0) { :short_of_memory } else { :enough }
}

// After a crash, the store saves nothing until it has copied its journal. The other half of this
// margin is for rulings.
fn is_disk_short() -> Bool {
  folder = settings.path("DATA") else "data"
  journal_bytes = io.list_names(folder).sum(name => {
    file_details.metadata("{folder}/{name}", follow: false)?.size else 0
  })

  FileInfo.disk_space(folder) is :ok(disk)
    and disk.total > 0
    and disk.available < journal_bytes * 3 / 2
}

pub fn Room.check(self) {
  if self is not :enough { fail @refusal() }
}

// A Frozen counts as stored data at once, so many that were about to be refused could stop a ban.
pub fn Room.freeze<T: Owned>(self, take value: T) -> Frozen<T>? {
  if self is :enough { Frozen.of(value) } else { none }
}

pub fn Room.refusal(self) -> error.Error {
  if self is :short_of_memory {
    error.new(507, "The memory that's left is kept for bans. Raise STET_MEMORY.", code: "memory")
  } else {
    error.new(507, "The disk space that's left is kept for bans.", code: "full")
  }
}
