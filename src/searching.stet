// Lays a title out in a room: tries each standard with each table of bands, and keeps the best.
import parallel
import ./band_tables { BandTable, Scope }
import ./layout { Layout, Totals }
import ./room { Room }
import ./standards { Standard }
import ./title { Title }
import ./trial { LineBounds, Trial }

// A low ceiling on distortion rules out most lines at their first letter, so the search raises it
// in steps. This only saves time, and doesn't change which layout wins.
const ceilings = [2.5, 3.5, 4.5, 6.0, 9.0, 15.0, 1e300]

pub data Search { best: Layout?, bands_tried: Int, bands_crossed: Int }

// Whether there was room for any band at all, even one whose guides cross.
pub fn Search.found_room(self) -> Bool { @bands_tried > 0 }

pub fn search(text: Title, space: Room, slices: Size, scope: Scope = :whole) -> Search {
  require not text.pieces.is_empty(), slices > 0
  claim if result.best is some(best) { best.keeps_rules(text, Totals(text, space)) }
  claim if space.area() > 0.0 { Contest(text, space, slices, scope).is_winner(result.best) }

  if space.area() <= 0.0 {
    return Search { best: none, bands_tried: 0, bands_crossed: 0 }
  }

  contest = Contest(text, space, slices, scope)
  Search {
    best: contest.winner(),
    bands_tried: contest.tables.sum(bands => bands.count(fit => fit is not :no_room)),
    bands_crossed: contest.tables.sum(bands => bands.count(fit => fit is :guides_cross)),
  }
}

// All that a search chooses from: the lines that a title could have, and the bands for them.
data Contest { text: read Title, line_bounds: LineBounds, totals: Totals, tables: List<BandTable> }

fn Contest.new(text: Title, space: Room, slices: Size, scope: Scope) -> Contest {
  Contest {
    text,
    line_bounds: LineBounds(text.pieces),
    totals: Totals(text, space),
    tables: band_tables.fit(text.bounds(), space, slices, scope),
  }
}

fn Contest.trial(self, bands: BandTable, standard: Standard) -> Trial {
  Trial { text: @text, line_bounds: @line_bounds, totals: @totals, bands, standard }
}

// With some set of dividers, a layout meets the standard and has no letter over the bound.
spec fn Contest.can_meet(self, standard: Standard, bound: F64) -> Bool {
  any bands in @tables { @trial(bands, standard).has_layout(bound) }
}

// No layout meets the standard and is good enough for it.
spec fn Contest.is_out_of_reach(self, standard: Standard) -> Bool {
  every bound: F64 {
    if bound <= standard.good_enough { not @can_meet(standard, bound) }
  }
}

// The winner has the least distortion that's possible under the first standard that's in reach.
// There's only no winner if none is.
spec fn Contest.is_winner(self, found: Layout?) -> Bool {
  best = found else return every standard in Standard.all { @is_out_of_reach(standard) }
  any rank, standard in Standard.all {
    (every stricter in Standard.all[..rank] { @is_out_of_reach(stricter) })
      and best.worst <= standard.good_enough
      and @can_meet(standard, best.worst)
      and every bound: F64 {
        if bound < best.worst { not @can_meet(standard, bound) }
      }
  }
}

fn Contest.winner(self) -> Layout? {
  claim if result is some(best) { best.keeps_rules(@text, @totals) }
  claim @is_winner(result)

  for rank, standard in Standard.all {
    invariant every stricter in Standard.all[..rank] { @is_out_of_reach(stricter) }

    for step, ceiling in ceilings {
      invariant step == 0 or every bound: F64 {
        if bound <= min(ceilings[step - 1], standard.good_enough) { not @can_meet(standard, bound) }
      }

      if @best_under(min(ceiling, standard.good_enough), standard) is some(best) { return best }
      if ceiling >= standard.good_enough { break }
    }
  }

  none
}

fn Contest.best_under(self, ceiling: F64, standard: Standard) -> Layout? {
  claim if result is some(best) {
    best.keeps_rules(@text, @totals) and best.worst <= ceiling and @can_meet(standard, best.worst)
  }

  claim every bound: F64 {
    if bound <= ceiling and @can_meet(standard, bound) {
      result is some(best) and best.worst <= bound
    }
  }

  layouts = parallel.map(@tables, bands => @trial(bands, standard).best_layout(ceiling))
  least_distorted(layouts.filter_map(layout => layout))
}

fn least_distorted(layouts: [Layout]) -> Layout? {
  claim (result is none) == layouts.is_empty()
  claim if result is some(best) {
    (any layout in layouts { identical(layout, best) })
      and every layout in layouts { not (layout.worst < best.worst) }
  }

  if layouts.is_empty() { return none }
  var best = 0
  for i, layout in layouts {
    if layout.worst < layouts[best].worst { best = i }
  }

  layouts[best]
}
