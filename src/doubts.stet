// The uncertain changes that nobody has checked, in the order that they were asked. It's an index
// of the book, so that finding the nth doesn't hold up the relay however many there are.
import ./book { Book, Entry }
import ./command { Reference }

data Doubt { number: Int, reference: Reference }

pub type Doubts { list: List<Doubt> }

pub fn Doubts.new(book: Book) -> Doubts {
  var list = List<Doubt>()
  for reference, entry in book.entries {
    if entry.is_in_doubt() { list.push(Doubt { number: entry.number, reference }) }
  }

  list.sort_by_int(doubt => doubt.number)
  Doubts { list }
}

pub fn Doubts.total(self) -> Size { @list.size }

// Counts from 1.
pub fn Doubts.nth(self, position: Int) -> Reference? {
  copy (try @list.get(position - 1)).reference
}

// Call this whenever an entry has changed. One that's in doubt is never removed from the book.
pub fn Doubts.update(edit self, reference: Reference, entry: Entry) {
  at = @list.partition_point(doubt => doubt.number < entry.number)
  is_listed = @list.get(at)?.number == entry.number
  if entry.is_in_doubt() and not is_listed {
    @list.insert(at, Doubt { number: entry.number, reference })
  } else if is_listed and not entry.is_in_doubt() {
    _ = @list.remove(at)
  }
}
