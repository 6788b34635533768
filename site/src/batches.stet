// A batch of raw bagels, from when it's dropped in until it's lifted out.
import ./bagels { Bagel }
import ./cells
import ./cooking { Cooked, Verdict }
import ./ledger { Ledger, Mass, piece_count }
import ./warming

// `steps` is how long it has been in the kettle, and `vapor_before` had escaped when it went in.
pub type Batch { pub readonly cooked: List<Cooked>, steps: Size = 0, vapor_before: Mass }
  where cooked.size == piece_count

// How a batch turned out. `vapor` escaped while it was in the kettle.
pub data Outcome { verdicts: List<Verdict>, steps: Size, vapor: Int }

pub fn Batch.new(books: Ledger) -> Batch {
  Batch { cooked: List.filled(piece_count, Cooked {}), vapor_before: books.vapor }
}

pub fn Batch.step(edit self, edit books: Ledger, floating: [Bagel]) {
  claim every cell in cells.water_count..cells.count { books.heat[cell] == old books.heat[cell] }
  claim every piece in 0..piece_count {
    @cooked[piece].follows(old @cooked[piece], floating[piece], books.dough[piece])
      and (floating[piece].wetness != :dry or books.dough[piece] == old books.dough[piece])
  }

  @steps += 1
  for piece in 0..piece_count {
    warming.step(edit books, piece, floating[piece])
    @cooked[piece].step(floating[piece], books.dough[piece])
  }
}

pub fn Batch.outcome(self, books: Ledger) -> Outcome {
  Outcome {
    verdicts: @cooked.map(sides => sides.verdict()),
    steps: @steps,
    vapor: books.vapor - @vapor_before,
  }
}
