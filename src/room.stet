// How much of the process's memory the ledger may take. Once three quarters of it is kept for good,
// the shared state takes no more questions or lines.
import error
import runtime
import server/config
import ./host_lines { max_reply_size }

const spare_for_questions = 1 << 20

fn kept() -> Int { runtime.read(:memory_long_lived) else 0 }

// Whether there's room for one more reference, besides these changes that have no outcome yet. The
// ledger has to stay within half, as the listener gives the other half to clerks. But its tables
// grow in jumps, which may double it, and each of those changes may get the longest reply.
pub fn is_left_for_reference(under_way: Size) -> Bool {
  limit = runtime.read(:memory_limit) else return true
  2 * kept() + (under_way + 1) * max_reply_size <= limit / 2
}

// This asks for less, since a ledger that's too full to grow can still be served.
pub fn is_left_for_questions() -> Bool {
  limit = runtime.read(:memory_limit) else return true
  kept() + spare_for_questions <= limit / 100 * 74
}

pub fn none_left() -> error.Error {
  config.exit_error(1, "the ledger leaves no room to answer questions, so raise STET_MEMORY")
}
