// Fits the bands around one another.
//
// Widening a gap lengthens the sides of every band outside it, which changes their repeat counts
// and where their middles fall. So the gaps are chosen together, for the least total penalty.
import ./corners { Trials, Wish }
import ./frame { Band, Extent, Frame }
import ./strip { Strip }

// How many stitches of bare cloth there may be inside a band.
pub data Gap { least: Size, most: Size } where least <= most

spec fn Gap.allows(self, across: Int, down: Int) -> Bool {
  @least <= across <= @most and @least <= down <= @most
}

pub data Border { name: Text, strip: Strip, gap: Gap, corner: Wish? = none }

pub data ClothTooSmall { needed: Extent }

// A side that mirrors on a stitch has an odd length, and one that mirrors between two has an even
// length. To suit the strips, the opening may have a spare column or row beside the verse, if the
// first band's gap allows for it.
const spare_penalty = 15

// A gap should be narrow, and as wide at the sides as at the top. Around the verse, whose lines are
// ragged anyway, that matters much less than between two bands.
fn gap_penalty(gap: Extent, least: Size, is_around_verse: Bool) -> Int {
  wider = (gap.across - least).pow(2) + (gap.down - least).pow(2)
  uneven = (gap.across - gap.down).pow(2)
  if is_around_verse { wider / 2 + uneven } else { 2 * wider + 30 * uneven }
}

// These keep the search quick on any plan, and never cause a refusal. They can only change the
// result if a plan has over seven bands with the usual gaps, or allows much wider ones.
const max_widening = 32
const max_layouts = 5000

// The gaps for the first few bands, and their penalty so far. `spare` is the bare cloth that's
// already at its right and bottom edges, which adds to the next band's gap there.
data Layout { opening: Extent, reach: Extent, spare: Extent, gaps: List<Extent>, penalty: Int }

const nothing = Extent { across: 0, down: 0 }

fn Layout.size(self) -> Extent { @opening.with_border(@reach) }

// This sum is apart from the search, so that `fit` can claim that the search itself never panics.
fn Layout.penalty_plus(self, more: Int) -> Int { @penalty + more }

// Whether the verse is in the middle of the opening, or half a stitch from it.
spec fn is_centered(verse: Extent, opening: Extent) -> Bool {
  0 <= opening.across - verse.across <= 1 and 0 <= opening.down - verse.down <= 1
}

// Whether `gap` allows the bare cloth between the band at `index` and whatever is inside it, on all
// four sides. The first band's is measured from the verse itself, so a spare line counts.
spec fn keeps_gap(fitted: Frame, index: Int, gap: Gap) -> Bool {
  if not 0 <= index < fitted.bands.size { return false }
  band = fitted.bands[index]
  across = band.reach.across - band.strip.rows.size
  down = band.reach.down - band.strip.rows.size
  if index == 0 {
    right = fitted.opening.across + across - fitted.verse.across
    below = fitted.opening.down + down - fitted.verse.down
    return gap.allows(across, down) and gap.allows(right, below)
  }

  inner = fitted.bands[index - 1]
  gap.allows(across - inner.reach.across, down - inner.reach.down)
}

// Whether the layout has an allowed gap for each of `borders`, and they add up to its reach.
spec fn Layout.lays_out(self, verse: Extent, borders: [Border]) -> Bool {
  heights = borders.sum(border => border.strip.rows.size)
  is_centered(verse, @opening)
    and @gaps.size == borders.size
    and (every index, gap in @gaps { borders[index].gap.allows(gap.across, gap.down) })
    and @counts_spare(verse, borders)
    and @reach.across == heights + @gaps.sum(gap => gap.across)
    and @reach.down == heights + @gaps.sum(gap => gap.down)
}

// Whether the opening's spare lines are within the first gap's range, or are still to be counted.
spec fn Layout.counts_spare(self, verse: Extent, borders: [Border]) -> Bool {
  columns = @opening.across - verse.across
  rows = @opening.down - verse.down
  if @gaps.size == 0 { return @spare.across == columns and @spare.down == rows }
  borders[0].gap.allows(@gaps[0].across + columns, @gaps[0].down + rows)
}

// Whether the layout is within `room`, with `margin` left on all four sides and no spare line.
spec fn Layout.leaves(self, margin: Int, room: Extent) -> Bool {
  @spare == nothing
    and @opening.across + 2 * (@reach.across + margin) <= room.across
    and @opening.down + 2 * (@reach.down + margin) <= room.down
}

spec fn least_thickness(borders: [Border]) -> Int {
  borders.sum(border => border.gap.least + border.strip.rows.size)
}

// Returns the size of the frame when every gap is as narrow as it may be.
fn tightest_size(verse: Extent, borders: [Border]) -> Extent {
  reach = thickness(borders)
  verse.with_border(Extent { across: reach, down: reach })
}

fn thickness(borders: [Border]) -> Size {
  claim result == least_thickness(borders)

  borders.sum(border => border.gap.least + border.strip.height())
}

// `borders` go from the verse outward.
pub fn fit(verse: Extent, cloth: Extent, borders: [Border]) -> Frame {
  spec all_bands = borders.sum(border => border.gap.least + border.strip.rows.size)
  claim fails == (2 * all_bands > min(cloth.across - verse.across, cloth.down - verse.down))
  claim if fails ClothTooSmall(refusal) {
    refusal.needed.across == verse.across + 2 * all_bands
      and refusal.needed.down == verse.down + 2 * all_bands
  }

  claim if succeeds { result.verse == verse and result.size().fits_in(cloth) }

  // The same without the code's helpers, in the terms that bound the chart's stitches.
  claim if succeeds {
    result.opening.across + 2 * result.reach.across <= cloth.across
      and result.opening.down + 2 * result.reach.down <= cloth.down
  }

  // Each band has its own strip, mirrored at one of the columns that were drawn.
  claim if succeeds {
    result.bands.size == borders.size and every index, band in result.bands {
      band.strip == borders[index].strip and 0 <= band.cut.column < band.strip.rows[0].size
    }
  }

  claim if succeeds {
    every index, band in result.bands {
      if borders[index].corner is none { corners.is_preferred(band.strip, band.cut) }
    }
  }

  // No wish can bring an isolated stitch that another cut would avoid. Any other wish is granted.
  claim if succeeds {
    every band in result.bands { corners.avoids_isolation(band.strip, band.cut) }
  }

  claim if succeeds {
    every index, band in result.bands {
      if borders[index].corner is some(wish) and wish.can_be_met(band.strip) {
        corners.is_granted(band.strip, wish, band.cut)
      }
    }
  }

  claim if succeeds { is_centered(verse, result.opening) }
  claim if succeeds {
    every index, border in borders { keeps_gap(result, index, border.gap) }
  }

  // So a plan that fits gets a frame, as the search always ends with a layout.
  // - The functions that are listed add up sizes and score mirrors. They could overflow on numbers
  //   far beyond a plan's limits, so that they don't panic is only tested.
  claim terminates
  claim never panics except [
    thickness,
    openings,
    gap_penalty,
    Layout.penalty_plus,
    frame.reach_beyond,
    frame.Extent.with_border,
    corners.penalty,
    corners.Trials.penalty,
    corners.Trials.middle,
    mirror.Mirror.source,
    mirror.Mirror.zone,
    mirror.Judge.check_stitches,
    mirror.Judge.check_motifs,
    mirror.Judge.bareness,
    mirror.Judge.has_seam,
    strip.Cell.moved,
    strip.Cut.cell,
    strip.Cut.along,
    prelude.Slice.sum,
    prelude.overflow,
  ]

  needed = tightest_size(verse, borders)
  if not needed.fits_in(cloth) { fail ClothTooSmall { needed } }

  trials = borders.map(border => corners.try_all(border.strip))
  layout = best_layout(verse, cloth, borders, trials)
  var fitted = Frame.new(verse, layout.opening)
  for index, border in borders {
    invariant index == 0 or fitted.bands[index - 1].reach == fitted.reach

    spec heights = borders[..index].sum(inner => inner.strip.rows.size)

    invariant fitted.reach.across == heights + layout.gaps[..index].sum(inner => inner.across)
    invariant fitted.reach.down == heights + layout.gaps[..index].sum(inner => inner.down)
    invariant every inner in 0..index { keeps_gap(fitted, inner, borders[inner].gap) }

    gap = layout.gaps[index]
    size = fitted.opening.with_border(frame.reach_beyond(fitted.reach, gap, border.strip))
    fitted.add(border.strip, trials[index].best(size, border.corner).cut, gap)
  }

  fitted
}

// Adds one band at a time. The outer bands only care how large the inner ones came out, so it's
// enough to keep the best layout of each size.
fn best_layout(verse: Extent, cloth: Extent, borders: [Border], trials: [Trials]) -> Layout {
  proved require verse.across + 2 * least_thickness(borders) <= cloth.across
  proved require verse.down + 2 * least_thickness(borders) <= cloth.down
  proved require trials.size == borders.size
  claim result.lays_out(verse, borders) and result.leaves(0, cloth)

  var layouts = openings(verse)
  for index, border in borders {
    invariant every layout in layouts { layout.lays_out(verse, borders[..index]) }

    // The search never runs dry, since its best layout has room for the bands that are left.
    invariant layouts.size > 0 and layouts[0].leaves(least_thickness(borders[index..]), cloth)

    outside = thickness(borders[index + 1..])
    room = Extent { across: cloth.across - 2 * outside, down: cloth.down - 2 * outside }
    layouts = with_band(layouts, border, room)
    for edit layout in layouts {
      size = layout.size()
      corner = trials[index].best(size, border.corner)
      layout.penalty = layout.penalty_plus(trials[index].penalty(corner, size))
    }

    layouts.sort_by_int(layout => layout.penalty)
    layouts.truncate(max_layouts)
  }

  layouts.first() else panic("the tightest layout fits")
}

fn openings(verse: Extent) -> List<Layout> {
  [(0, 0), (1, 0), (0, 1), (1, 1)].map(((column, row)) => Layout {
    opening: Extent { across: verse.across + column, down: verse.down + row },
    reach: nothing,
    spare: Extent { across: column, down: row },
    gaps: [],
    penalty: spare_penalty * (column + row),
  })
}

// Whether this is `inner` with one more band, at a gap that its border allows.
spec fn Layout.extends(self, inner: Layout, border: Border) -> Bool {
  gap = @gaps.last() else return false
  @opening == inner.opening
    and @gaps == inner.gaps + [gap]
    and border.gap.allows(gap.across, gap.down)
    and border.gap.allows(gap.across + inner.spare.across, gap.down + inner.spare.down)
    and @reach.across == inner.reach.across + gap.across + border.strip.rows.size
    and @reach.down == inner.reach.down + gap.down + border.strip.rows.size
}

// Whether this extends one of `layouts`, and stays within `room`.
spec fn Layout.follows(self, layouts: [Layout], border: Border, room: Extent) -> Bool {
  @leaves(0, room) and any inner in layouts { @extends(inner, border) }
}

// Tries every gap that keeps the band within `room`, and returns the best layout of each size. Its
// penalty includes the gap's, but not yet the band's own.
fn with_band(layouts: [Layout], border: Border, room: Extent) -> List<Layout> {
  claim every layout in result { layout.follows(layouts, border, room) }
  claim if layouts.size > 0 and layouts[0].leaves(border.gap.least + border.strip.rows.size, room) {
    result.size > 0
  }

  var by_size = Map<Extent, Layout>()
  least = border.gap.least
  widest = least + max_widening
  for index, inner in layouts {
    invariant every _, layout in by_size { layout.follows(layouts, border, room) }
    invariant if index > 0 and layouts[0].leaves(least + border.strip.rows.size, room) {
      by_size.size > 0
    }

    free_across = (room.across - inner.size().across).floor_div(2) - border.strip.height()
    free_down = (room.down - inner.size().down).floor_div(2) - border.strip.height()
    most_across = min(min(border.gap.most - inner.spare.across, widest), free_across)
    most_down = min(min(border.gap.most - inner.spare.down, widest), free_down)
    for across in least..=most_across {
      invariant every _, layout in by_size { layout.follows(layouts, border, room) }
      invariant if across > least and most_down >= least { by_size.size > 0 }

      for down in least..=most_down {
        invariant every _, layout in by_size { layout.follows(layouts, border, room) }
        invariant if down > least { by_size.size > 0 }

        gap = Extent { across, down }
        penalty = inner.penalty_plus(gap_penalty(gap, least, inner.gaps.is_empty()))
        reach = frame.reach_beyond(inner.reach, gap, border.strip)
        size = inner.opening.with_border(reach)
        if by_size.get(size) is some(known) and known.penalty <= penalty { continue }
        by_size[size] = Layout {
          opening: inner.opening,
          reach,
          spare: nothing,
          gaps: inner.gaps + [gap],
          penalty,
        }
      }
    }
  }

  by_size.values()
}
