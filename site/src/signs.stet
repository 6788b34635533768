// What's to be seen on the floor, which tells apart the ways that a stage can come about.
import ./finish { Finish }
import ./floor { Floor }
import ./kettle { Kettle }
import ./ledger { Ledger, Mass }
import ./metal

// Metal that's this hot is drawn plainly red.
const red_heat: F32 = 230

// What's making most of the steam. It's the `film` only if no wet metal is making any.
pub type Source = nothing | film | smooth_metal | marks(Marks)
pub type Marks = scratches | ridges | both

// `cool` is too cool for smooth metal to bubble.
pub type Warmth = cool | hot | overheated | red

// `hottest` is the warmth of the hottest cell. `is_all_wicked` means that ridges reach them all.
pub data Signs { source: Source, is_smooth_bubbling: Bool, hottest: Warmth, is_all_wicked: Bool }

pub fn Signs.new(kettle: Kettle) -> Signs {
  Signs {
    source: source_of(kettle.bottom),
    is_smooth_bubbling: made_by(kettle.bottom, :smooth) > 0,
    hottest: warmth_of(kettle.books),
    is_all_wicked: kettle.bottom.wicked().all(is_wicked => is_wicked),
  }
}

fn made_by(bottom: Floor, wanted: Finish) -> Mass {
  bottom.sites.filter(site => site.finish == wanted).sum(site => site.made)
}

fn source_of(bottom: Floor) -> Source {
  smooth = made_by(bottom, :smooth)
  (scratched, ridged) = (made_by(bottom, :scratched), made_by(bottom, :ridged))
  if scratched + ridged > smooth {
    return :marks(if ridged == 0 { :scratches } else if scratched == 0 { :ridges } else { :both })
  }

  if smooth > 0 { :smooth_metal } else if bottom.film.width() > 0 { :film } else { :nothing }
}

fn warmth_of(books: Ledger) -> Warmth {
  hottest = metal.hottest_column(books)
  degrees = metal.temperature(books, hottest)
  if degrees > red_heat { return :red }
  if metal.is_overheated(books, hottest) { return :overheated }
  if degrees > F32(Finish.smooth.onset) { :hot } else { :cool }
}
