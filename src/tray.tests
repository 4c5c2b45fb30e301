fn numbered(from: Int, count: Size) -> List<Event> {
  List.filled_by(count, at => Event.checked("A{from + at}", true))
}

test "no batch is taken while one that the keeper has left isn't safe" {
  var tray = Handover()
  expect tray.offer(numbered(0, 2))
  expect tray.collect() == Receipt { accepted: 2, is_synced: false }
  expect not tray.finish(Receipt { accepted: 1, is_synced: true })
  expect not tray.offer(numbered(2, 1)) and tray.unwritten() == numbered(1, 1)
  expect not tray.finish(Receipt { accepted: 1, is_synced: false })
  expect not tray.offer(numbered(2, 1)) and tray.has_work()
  expect tray.finish(Receipt { accepted: 0, is_synced: true })
  expect tray.offer(numbered(2, 1)) and not tray.has_receipt()
}

type Few = Int where 0 <= it <= 3

// The keeper offers this many events or collects, and the scribe writes this many or finishes.
type Step = keeper(Few) | scribe(Few, Bool)

test "however the two take turns, the disk gets just what the keeper counts as accepted, in order" (
  steps: List<Step>,
) {
  var tray = Handover(), offered: List<Event>? = none, written: Size? = none
  var counted = List<Event>(), disk = List<Event>(), synced = 0
  for at, step in steps + [Step.keeper(0)] {
    match step {
      :keeper(count) => if offered.take() is some(events) {
        receipt = tray.collect()
        counted.extend(events[..receipt.accepted])
        if receipt.is_synced { expect synced == counted.size }
      } else if count > 0 and tray.offer(numbered(at * 3, count)) {
        offered = numbered(at * 3, count)
      }
      :scribe(count, is_synced) => if written.take() is some(accepted) {
        if is_synced { synced = disk.size }
        _ = tray.finish(Receipt { accepted, is_synced })
      } else if tray.has_work() {
        events = tray.unwritten()
        disk.extend(events.first_items(count))
        written = min(count, events.size)
      }
    }
  }

  tray.close(numbered(9000, 1))
  if written is some(accepted) { _ = tray.finish(Receipt { accepted, is_synced: false }) }
  expect disk + tray.unwritten() == counted + numbered(9000, 1)
}
