// A batch of raw bagels, from when it's dropped in until it's lifted out.
import ./bagels { Bagel }
import ./ledger { Ledger, piece_count }
import ./warming

// `steps` is how long it has been in the kettle.
pub type Batch { pub readonly steps: Size = 0 }

pub fn Batch.new() -> Batch { Batch {} }

pub fn Batch.step(edit self, edit books: Ledger, floating: [Bagel]) {
  @steps += 1
  for piece in 0..piece_count { warming.step(edit books, piece, floating[piece]) }
}
