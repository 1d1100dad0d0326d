import ./mirror { Flaws }
import ./plan
import ./sketch { SmallStrip, isolated_in_corner, strip_of }
import ./strip { Cut, Direction }

fn extent(across: Size, down: Size) -> Extent { Extent { across, down } }

fn border_of(picture: Str, least: Size, most: Size) -> Border {
  Border { name: "", strip: strip_of(picture), gap: Gap { least, most } }
}

const diamonds = "..a. .aaa ..a."

test "a cloth that's just large enough will do, and one stitch less won't" {
  borders = [border_of("a", 2, 5), border_of(diamonds, 1, 3)]
  expect fit(extent(10, 6), extent(24, 20), borders).size() == extent(24, 20)
  expect fit(extent(10, 6), each(extent(23, 20), extent(24, 19)), borders) fails ClothTooSmall {
    needed: Extent { across: 24, down: 20 },
  }
}

test "the gaps widen until whole diamonds go all the way round" {
  fitted = fit(extent(each(10..14), each(6..10)), extent(99, 99), [border_of(diamonds, 1, 4)])
  trials = corners.try_all(strip_of(diamonds))
  cut = fitted.bands[0].cut
  expect trials.best(fitted.size()).flaws == Flaws {}
  expect trials.middle(cut, fitted.size().across) == Flaws {}
  expect trials.middle(cut, fitted.size().down) == Flaws {}
}

type Few = Int where 0 <= it <= 2
type Length = Int where 1 <= it <= 8

data SmallBorder { small: SmallStrip, least: Few, stretch: Few }

fn SmallBorder.border(self) -> Border {
  Border { name: "", strip: @small.strip(), gap: Gap { least: @least, most: @least + @stretch } }
}

// Returns the least penalty for the bands from `index` on, by trying every gap in turn. `size`
// includes the `spare` lines, which are part of the gap on their sides.
fn slow_least(
  size: Extent,
  spare: Extent,
  cloth: Extent,
  borders: [Border],
  trials: [Trials],
  index: Int,
) -> Int? {
  if not size.fits_in(cloth) { return none }
  border = borders.get(index) else return 0
  var penalties = List<Int>()
  for across in border.gap.least..=border.gap.most {
    for down in border.gap.least..=border.gap.most {
      if max(across + spare.across, down + spare.down) > border.gap.most { continue }
      height = border.strip.height()
      outer = extent(size.across + 2 * (across + height), size.down + 2 * (down + height))
      rest = slow_least(outer, extent(0, 0), cloth, borders, trials, index + 1) else continue
      own = trials[index].penalty(trials[index].best(outer), outer)
      penalties.push(gap_penalty(extent(across, down), border.gap.least, index == 0) + own + rest)
    }
  }

  penalties.min()
}

// Measures the gaps of a finished frame, checks that they're allowed, and adds up its penalty.
fn measured_penalty(fitted: Frame, borders: [Border], trials: [Trials]) -> Int {
  spare = fitted.opening.across - fitted.verse.across + fitted.opening.down - fitted.verse.down
  var total = spare_penalty * spare, inner = extent(0, 0)
  for index, band in fitted.bands {
    allowed = borders[index].gap
    height = band.strip.height()
    gap = extent(band.reach.across - inner.across - height, band.reach.down - inner.down - height)
    expect [gap.across, gap.down].all(width => allowed.least <= width <= allowed.most)
    corner = trials[index].corners.first_where(tried => tried.cut == band.cut)
      else panic("every cut is tried")
    total += gap_penalty(gap, allowed.least, index == 0)
    total += trials[index].penalty(corner, fitted.opening.with_border(band.reach))
    inner = band.reach
  }

  total
}

test "no other choice of gaps is better" (
  smalls: [SmallBorder; 3],
  size: (Length, Length),
  slack: (Length, Length),
) {
  borders = smalls.map(small => small.border())
  trials = borders.map(border => corners.try_all(border.strip))
  verse = extent(size.0, size.1)
  tightest = tightest_size(verse, borders)
  cloth = extent(tightest.across + slack.0 - 1, tightest.down + slack.1 - 1)
  least = [(0, 0), (0, 1), (1, 0), (1, 1)]
    .filter_map(((column, row)) => {
      slow_least(
        extent(size.0 + column, size.1 + row),
        extent(column, row),
        cloth,
        borders,
        trials,
        0,
      ).map(penalty => penalty + spare_penalty * (column + row))
    })
    .min()

  fitted = fit(verse, cloth, borders)
  expect fitted.bands.map(band => band.strip) == borders.map(border => border.strip)
  expect measured_penalty(fitted, borders, trials) == least
}

test "a corner has no isolated stitch if any cut would stitch one like that" (
  small: SmallBorder,
  size: (Length, Length),
  slack: Few,
) {
  border = small.border()
  verse = extent(size.0, size.1)
  fitted = fit(verse, tightest_size(verse, [border]).with_border(extent(slack, slack)), [border])
  for column in 0..border.strip.period() {
    for direction in Direction.all {
      var other = Frame.new(verse, verse)
      other.add(border.strip, Cut { column, direction }, extent(small.least, small.least))
      if isolated_in_corner(other) == 0 { expect isolated_in_corner(fitted) == 0 }
    }
  }
}

// The claim that `fit` never panics leaves out its sums, so these tests try them at a plan's
// limits.
test "a plan of any size that can be written gets a frame, or the size that it needs" (
  small: SmallStrip,
  verse: (u16, u16),
  least: u16,
  stretch: Few,
) {
  border = Border { name: "", strip: small.strip(), gap: Gap { least, most: Int(least) + stretch } }
  added = 2 * (Int(least) + small.height)
  tightest = extent(verse.0 + added, verse.1 + added)
  fitted = fit(extent(verse.0, verse.1), extent(65_535, 65_535), [border]) catch refusal {
    expect refusal.needed == tightest and max(tightest.across, tightest.down) > 65_535
    return
  }

  expect tightest.fits_in(fitted.size()) and fitted.size().fits_in(extent(65_535, 65_535))
}

test "the widest gaps are fitted to the largest cloth, or refused, without overflowing" {
  cloth = extent(65_535, 65_535)
  expect fit(extent(1, 1), cloth, [border_of(diamonds, 32_764, 65_535)]).size() == cloth
  too_many = List.filled(40_000, border_of("a", 65_535, 65_535))
  expect fit(cloth, cloth, too_many) fails ClothTooSmall {
    needed: Extent { across: 5_242_945_535, down: 5_242_945_535 },
  }
}

test "seven bands with the usual gaps lose no layout to the search's limits" {
  given = plan.parse("verse 9x9\ncloth 999x999\nthread r red\n" + "band\n r\n".repeat(7))
  var layouts = openings(given.verse)
  for border in given.borders { layouts = with_band(layouts, border, given.cloth) }

  // Each way, the gaps can add up to any of 9 to 42, or 9 to 41 with a spare line.
  expect layouts.size == (34 + 33).pow(2) and layouts.size <= max_layouts
}

test "a gap is widened by up to 32 stitches" {
  layouts = with_band(openings(extent(1, 1)), border_of("a", 5, 500), extent(999, 999))
  expect layouts.map(layout => layout.gaps[0].across).max() == 37
  expect layouts.size == 4 * 33 * 33
}
