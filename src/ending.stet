// How a change ended, and what that means for the cancels that were waiting for it.
import ./command { Reference }
import ./question { Outcome }
import ./tray { Fate }

pub const ok_canceled: Outcome = :reply("CANCELED")

// The cancels go to the disk with the outcome, and are answered once that write's fate is known.
pub data Ending {
  reference: Reference,
  outcome: Outcome,
  cancels: List<Int>,        // their tickets, in the order that they came
  is_reference_saved: Bool,  // whether the disk had already confirmed that the reference was taken
}

// Returns each cancel's ticket and answer.
pub fn Ending.answers(self, fate: Fate) -> List<(Int, Outcome)> {
  claim result.size == @cancels.size and every at, (ticket, _) in result { ticket == @cancels[at] }

  // Only the first is told OK, and only if the change was canceled and no crash can forget it.
  claim every at, (_, answer) in result {
    answer is :failed(_)
      or (at == 0 and @outcome is :failed(:canceled) and (@is_reference_saved or fate is :saved))
  }

  // A cancel is safe if no restart would send a repeat. One that finds the cancel refuses a repeat,
  // and one that finds just the reference calls it uncertain. But one that finds neither sends it.
  is_safe = @is_reference_saved or fate is :saved
  List.filled_by(@cancels.size, at => (@cancels[at], answer_to_cancel(@outcome, at == 0, is_safe)))
}

table answer_to_cancel(outcome: Outcome, is_first: Bool, is_safe: Bool) -> Outcome {
  :failed(:canceled) | true | true  => ok_canceled
  :failed(:canceled) | true | false => :failed(:ledger)
  :failed(_)         | _    | _     => :failed(:not_sent)
  _                  | _    | _     => :failed(:too_late)
}
