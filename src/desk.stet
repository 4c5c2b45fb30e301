// Where a clerk's commands go: to the ledger if there's one, and otherwise nowhere.
import server/listener
import ./catalog { Catalog }
import ./command
import ./ledger { SharedLedger }
import ./question { Outcome, Reason }
import ./room

pub type Handled = not_a_command | unknown | answered(Outcome)

pub trait Desk {
  // Carries out a clerk's line if it's a command, and waits for its answer.
  handle(self, catalog: Catalog, line: [u8]) -> Handled fails listener.EndReason

  // Call this when a shutdown has no more time for the disk.
  run_out_of_time(self)
}

pub data NoLedger {}

pub NoLedger is Desk {
  fn handle(self, _catalog: Catalog, _line: [u8]) -> Handled {
    claim succeeds and result is :not_a_command

    :not_a_command
  }

  fn run_out_of_time(self) {}
}

pub data WithLedger {}

pub WithLedger is Desk {
  fn handle(self, catalog: Catalog, line: [u8]) -> Handled fails listener.EndReason {
    // After any other failure, the clerk's goodbye might say FAILED of a change that was sent.
    claim if fails { fails :aborted }

    // The command is given once, as it was typed.
    claim SharedLedger.submit.calls.size <= 1
    claim before SharedLedger.submit(given, _) {
      command.is_command(line) and identical(command.parse(catalog, line), some(given))
    }

    // Only the ledger refuses a well-formed command, and an answer is the ledger's to that command.
    claim if succeeds { (result is :not_a_command) == not command.is_command(line) }
    claim if succeeds and result is :unknown {
      command.parse(catalog, line) is none or last SharedLedger.submit returned none
    }

    claim if succeeds and result is :answered(outcome) {
      last SharedLedger.submit returned some(ticket)
        and last SharedLedger.take_answer(ticket) returned some(outcome)
    }

    claim if succeeds and result is not :answered(_) { SharedLedger.submit never returned some(_) }

    if not command.is_command(line) { return :not_a_command }
    given = command.parse(catalog, line) else return :unknown
    ticket = SharedLedger.submit(given, refusal()) else return :unknown

    // This waits even if the clerk has gone, so there are never more changes under way than clerks.
    _ = ledger.answer_to(ticket).wait_until(forever, () => SharedLedger.has_answer(ticket))
    :answered(SharedLedger.take_answer(ticket) else fail listener.EndReason.aborted)
  }

  fn run_out_of_time(self) { SharedLedger.run_out_of_time() }
}

// Why a new reference can't be taken now, if it can't.
fn refusal() -> Reason? {
  if listener.is_draining() { return :stopping }
  if room.is_left_for_reference(SharedLedger.under_way()) { none } else { :ledger }
}
