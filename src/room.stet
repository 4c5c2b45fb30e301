// How the process's memory limit is shared when there's a ledger.
//
//   a half     clerks, at `memory_per_clerk` each. That half is the listener's own rule.
//   a quarter  the ledger, which takes no new references beyond it.
//   a quarter  the ledger's next step of growth, as its tables may double at once.
//
// A ledger can be found larger than that, as after the limit has been lowered. It's still served if
// it leaves room for questions, though there may then be too little for a crowd of clerks.
import error
import runtime
import server/config
import ./host_lines { max_reply_size }

// A clerk who asks the longest question takes this much, which is more than the listener assumes.
// That only matters if a ledger may be using the other half.
pub const memory_per_clerk = 32 << 10

// The shared state's own rule is to take no more questions or lines once 75% is kept for good. So a
// ledger has to stay a point short of that, and leave `spare_for_questions` too.
const max_percent_kept = 74
const spare_for_questions = 1 << 20

fn kept() -> Int { runtime.read(:memory_long_lived) else 0 }

// Whether there's room for one more reference, besides these changes that have no outcome yet. Each
// of those may get the longest reply.
pub fn is_left_for_reference(under_way: Size) -> Bool {
  limit = runtime.read(:memory_limit) else return true
  after_growth = 2 * kept() + (under_way + 1) * max_reply_size
  after_growth <= limit / 2
}

// Whether the ledger can be served at all, even if it's too full to grow.
pub fn is_left_for_questions() -> Bool {
  limit = runtime.read(:memory_limit) else return true
  kept() + spare_for_questions <= limit / 100 * max_percent_kept
}

pub fn none_left() -> error.Error {
  config.exit_error(1, "the ledger leaves no room to answer questions, so raise STET_MEMORY")
}
