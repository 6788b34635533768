// The whole kettle, and the order in which its parts move. Nothing here needs a GPU.
import ./ledger { Ledger }
import ./water

pub const step_seconds = 1.0 / 60.0

pub type Kettle { pub readonly books: Ledger, pub readonly steps: Int = 0 }

pub fn Kettle.new() -> Kettle {
  var books = Ledger()
  books.pour(water.full)
  Kettle { books }
}

pub fn Kettle.step(edit self) { @steps += 1 }
