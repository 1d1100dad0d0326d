import ./corners { Corner }
import ./mirror { Flaws }
import ./plan
import ./sketch { SmallStrip, extent, isolated_in_corner, one_band, strip_of }
import ./strip { Cut, Direction }

fn border_of(picture: Str, least: Size, most: Size) -> Border {
  Border { name: "", strip: strip_of(picture), gap: Gap { least, most } }
}

const diamonds = "..a. .aaa ..a."

test "a cloth that's just large enough will do, and one stitch less won't" {
  borders = [border_of("a", 2, 5), border_of(diamonds, 1, 3)]
  expect fit(extent(10, 6), extent(24, 20), borders).size() == extent(24, 20)
  expect fit(extent(10, 6), each(extent(23, 20), extent(24, 19)), borders) fails ClothTooSmall {
    needed: Extent { across: 24, down: 20 },
  }
}

test "the gaps widen until whole diamonds go all the way round" {
  fitted = fit(extent(each(10..14), each(6..10)), extent(99, 99), [border_of(diamonds, 1, 4)])
  trials = corners.try_all(strip_of(diamonds))
  cut = fitted.bands[0].cut
  expect trials.best(fitted.size()).flaws == Flaws {}
  expect trials.middle(cut, fitted.size().across) == Flaws {}
  expect trials.middle(cut, fitted.size().down) == Flaws {}
}

test "a wish is granted despite a stray and a broken motif, and only for its own band" {
  plain = border_of("bbbbb aaa.. .....", 1, 1)
  wished = Border { ..plain, corner: Wish { column: 1, direction: :rightward } }
  (verse, cloth) = (extent(9, 9), extent(99, 99))
  cut = fit(verse, cloth, [wished, plain]).bands[0].cut
  expect cut == Cut { column: 1, direction: :rightward }
  expect corners.try_all(plain.strip).corners.any(corner => {
    corner.cut == cut and corner.flaws.strays == 1 and corner.flaws.broken == 1
  })

  unwished = fit(verse, cloth, [plain, plain])
  expect unwished.bands[0].cut != cut
  expect fit(verse, cloth, [wished, plain]).bands[1] == unwished.bands[1]
}

test "a wish with no direction gets the better one, or rightward if they tie" {
  (picture, column, direction) = each(
    (diamonds, 1, Direction.rightward),
    (diamonds, 3, Direction.leftward),
    ("a", 0, Direction.rightward),
  )
  border = Border { ..border_of(picture, 1, 4), corner: Wish { column } }
  expect fit(extent(9, 9), extent(99, 99), [border]).bands[0].cut == Cut { column, direction }
}

test "between different frames that score alike, rightward doesn't have to win" {
  (direction, size, way) = each<(Direction?, Extent, Direction)>(
    (none, extent(47, 33), :leftward),
    (:rightward, extent(46, 32), :rightward),
  )
  border = Border { ..border_of("a.aaa.a", 3, 12), corner: Wish { column: 5, direction } }
  fitted = fit(extent(36, 23), extent(200, 200), [border])
  expect fitted.size() == size and fitted.bands[0].cut.direction == way
}

type Few = Int where 0 <= it <= 2
type Length = Int where 1 <= it <= 8

data SmallBorder { small: SmallStrip, least: Few, stretch: Few, corner: (u8, Direction?)? }

fn SmallBorder.border(self) -> Border {
  Border {
    name: "",
    strip: @small.strip(),
    gap: Gap { least: @least, most: @least + @stretch },
    corner: @corner.map(((column, direction)) => Wish {
      column: Int(column) % @small.period,
      direction,
    }),
  }
}

// Returns the corners that a band may have: those with no isolated stitch, of those the ones that
// were asked for, and of those the ones with no stray. A step that would leave none is skipped.
fn slow_choices(border: Border, trials: Trials) -> List<Corner> {
  var choices = narrowed(trials.corners, corner => corner.flaws.isolated == 0)
  if border.corner is some(wish) {
    ways = if wish.direction is some(way) { List.filled(1, way) } else { copy Direction.all[..] }
    choices = narrowed(choices, corner => {
      corner.cut.column == wish.column and ways.has(corner.cut.direction)
    })
  }

  narrowed(choices, corner => corner.flaws.strays == 0)
}

fn narrowed(choices: [Corner], is_good: fn(Corner) -> Bool) -> List<Corner> {
  if choices.any(is_good) { choices.filter(is_good) } else { copy choices }
}

// Returns the least penalty for the bands from `index` on, by trying every gap in turn. `size`
// includes the `spare` lines, which are part of the gap on their sides.
fn slow_least(
  size: Extent,
  spare: Extent,
  cloth: Extent,
  borders: [Border],
  trials: [Trials],
  index: Int,
) -> Int? {
  if not size.fits_in(cloth) { return none }
  border = borders.get(index) else return 0
  choices = slow_choices(border, trials[index])
  var penalties = List<Int>()
  for across in border.gap.least..=border.gap.most {
    for down in border.gap.least..=border.gap.most {
      if max(across + spare.across, down + spare.down) > border.gap.most { continue }
      height = border.strip.height()
      outer = extent(size.across + 2 * (across + height), size.down + 2 * (down + height))
      rest = slow_least(outer, extent(0, 0), cloth, borders, trials, index + 1) else continue
      own = choices.map(corner => trials[index].penalty(corner, outer)).min()
        else panic("a band has a corner")
      penalties.push(gap_penalty(extent(across, down), border.gap.least, index == 0) + own + rest)
    }
  }

  penalties.min()
}

// Measures the gaps of a finished frame, checks that they're allowed, and adds up its penalty.
fn measured_penalty(fitted: Frame, borders: [Border], trials: [Trials]) -> Int {
  spare = fitted.opening.across - fitted.verse.across + fitted.opening.down - fitted.verse.down
  var total = spare_penalty * spare, inner = extent(0, 0)
  for index, band in fitted.bands {
    allowed = borders[index].gap
    height = band.strip.height()
    gap = extent(band.reach.across - inner.across - height, band.reach.down - inner.down - height)
    expect [gap.across, gap.down].all(width => allowed.least <= width <= allowed.most)
    corner = slow_choices(borders[index], trials[index]).first_where(it => it.cut == band.cut)
      else panic("the band has a corner that it may have")
    total += gap_penalty(gap, allowed.least, index == 0)
    total += trials[index].penalty(corner, fitted.opening.with_border(band.reach))
    inner = band.reach
  }

  total
}

test "no other choice of gaps is better" (
  smalls: [SmallBorder; 3],
  size: (Length, Length),
  slack: (Length, Length),
) {
  borders = smalls.map(small => small.border())
  trials = borders.map(border => corners.try_all(border.strip))
  verse = extent(size.0, size.1)
  tightest = tightest_size(verse, borders)
  cloth = extent(tightest.across + slack.0 - 1, tightest.down + slack.1 - 1)
  least = [(0, 0), (0, 1), (1, 0), (1, 1)]
    .filter_map(((column, row)) => {
      slow_least(
        extent(size.0 + column, size.1 + row),
        extent(column, row),
        cloth,
        borders,
        trials,
        0,
      ).map(penalty => penalty + spare_penalty * (column + row))
    })
    .min()

  fitted = fit(verse, cloth, borders)
  expect fitted.bands.map(band => band.strip) == borders.map(border => border.strip)
  expect measured_penalty(fitted, borders, trials) == least
}

test "a corner has no isolated stitch if any cut would stitch one like that" (
  small: SmallBorder,
  size: (Length, Length),
  slack: Few,
) {
  border = small.border()
  verse = extent(size.0, size.1)
  fitted = fit(verse, tightest_size(verse, [border]).with_border(extent(slack, slack)), [border])
  for column in 0..border.strip.period() {
    for direction in Direction.all {
      other = one_band(border.strip, Cut { column, direction }, verse, gap: small.least)
      if isolated_in_corner(other) == 0 { expect isolated_in_corner(fitted) == 0 }
    }
  }
}

test "a wish doesn't change how much cloth a frame needs" (
  smalls: [SmallBorder; 2],
  size: (Length, Length),
) {
  borders = smalls.map(small => small.border())
  verse = extent(size.0, size.1)
  needed = tightest_size(verse, borders.map(border => Border { ..border, corner: none }))
  expect fit(verse, needed, borders).size() == needed
  short = each(extent(needed.across - 1, 99), extent(99, needed.down - 1))
  expect fit(verse, short, borders) fails ClothTooSmall { needed: needed }
}

// The claim that `fit` never panics leaves out its sums, so these tests try them at a plan's
// limits.
test "a plan of any size that can be written gets a frame, or the size that it needs" (
  small: SmallStrip,
  verse: (u16, u16),
  least: u16,
  stretch: Few,
) {
  border = Border { name: "", strip: small.strip(), gap: Gap { least, most: Int(least) + stretch } }
  added = 2 * (Int(least) + small.height)
  tightest = extent(verse.0 + added, verse.1 + added)
  fitted = fit(extent(verse.0, verse.1), extent(65_535, 65_535), [border]) catch refusal {
    expect refusal.needed == tightest and max(tightest.across, tightest.down) > 65_535
    return
  }

  expect tightest.fits_in(fitted.size()) and fitted.size().fits_in(extent(65_535, 65_535))
}

test "the widest gaps are fitted to the largest cloth, or refused, without overflowing" {
  cloth = extent(65_535, 65_535)
  expect fit(extent(1, 1), cloth, [border_of(diamonds, 32_764, 65_535)]).size() == cloth
  too_many = List.filled(40_000, border_of("a", 65_535, 65_535))
  expect fit(cloth, cloth, too_many) fails ClothTooSmall {
    needed: Extent { across: 5_242_945_535, down: 5_242_945_535 },
  }
}

test "seven bands with the usual gaps lose no layout to the search's limits" {
  given = plan.parse("verse 9x9\ncloth 999x999\nthread r red\n" + "band\n r\n".repeat(7))
  var layouts = openings(given.verse)
  for border in given.borders { layouts = with_band(layouts, border, given.cloth) }

  // Each way, the gaps can add up to any of 9 to 42, or 9 to 41 with a spare line.
  expect layouts.size == (34 + 33).pow(2) and layouts.size <= max_layouts
}

test "a gap is widened by up to 32 stitches" {
  layouts = with_band(openings(extent(1, 1)), border_of("a", 5, 500), extent(999, 999))
  expect layouts.map(layout => layout.gaps[0].across).max() == 37
  expect layouts.size == 4 * 33 * 33
}
