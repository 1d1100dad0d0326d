// Tries every place to mirror a strip, and chooses the handsomest for a band of a given size.
import ./frame { Extent }
import ./isolation { has_isolated, has_strays }
import ./mirror { Flaws, Judge }
import ./strip { Cut, Direction, Strip }

// The weights are a matter of taste. They share a scale with the penalty for gaps, in fitting.stet.
fn penalty(flaws: Flaws) -> Int {
  20 * flaws.isolated
    + 150 * flaws.strays
    + 60 * flaws.broken
    + 60 * flaws.scraps
    + 8 * flaws.kinks
    + flaws.bareness
    + (if flaws.has_seam { 100 } else { 0 })
}

pub data Corner { cut: Cut, flaws: Flaws }

// The corner that the stitcher asks for. `column` counts from 0, as a cut's does. With no
// `direction`, either will do.
pub data Wish { column: Size, direction: Direction? = none }

fn Wish.allows(self, cut: Cut) -> Bool {
  cut.column == @column and (@direction is none or @direction == cut.direction)
}

// Whether `cut` is one that was asked for. Claims use this in place of `allows`.
pub spec fn Wish.is_met_by(self, cut: Cut) -> Bool {
  match @direction {
    some(direction) => cut == Cut { column: @column, direction }
    none => cut.column == @column
  }
}

// Whether the strip has that column, and rule 4 in NOTES.md leaves a way to mirror it there.
pub spec fn Wish.can_be_met(self, strip: Strip) -> Bool {
  rightward = Cut { column: @column, direction: :rightward }
  leftward = Cut { column: @column, direction: :leftward }
  @column < strip.rows[0].size
    and ((@is_met_by(rightward) and not has_isolated(strip, rightward))
      or (@is_met_by(leftward) and not has_isolated(strip, leftward))
      or every cut: Cut { has_isolated(strip, cut) })
}

// Whether the flaws that decide a corner's rank are really those of this cut.
spec fn describes(flaws: Flaws, strip: Strip, cut: Cut) -> Bool {
  (flaws.isolated > 0) == has_isolated(strip, cut) and (flaws.strays > 0) == has_strays(strip, cut)
}

// How every mirror on one strip turned out.
pub type Trials {
  pub readonly strip: ProofOnly<Strip>,
  pub readonly corners: List<Corner>,
  period: Size,
  // For each direction, the middle of a side that starts at column 0, by that side's length. A side
  // that's two repeats longer has the same middle.
  middles: List<List<Flaws>>,
}
  claim every corner in @corners { describes(corner.flaws, @strip, corner.cut) }
  claim every corner in @corners { 0 <= corner.cut.column < @strip.rows[0].size }
  claim every column in 0..@strip.rows[0].size {
    has_cut(@corners, column, :rightward) and has_cut(@corners, column, :leftward)
  }

spec fn has_cut(tried: [Corner], column: Int, direction: Direction) -> Bool {
  any corner in tried {
    corner.cut.column == column and corner.cut.direction == direction
  }
}

pub fn try_all(strip: Strip) -> Trials {
  claim every column in 0..strip.period() {
    every direction: Direction {
      any corner in result.corners { corner.cut == Cut { column, direction } }
    }
  }

  claim result.strip == strip

  judge = Judge(strip)
  period = strip.period()
  rightward = corners_toward(judge, period, :rightward)
  leftward = corners_toward(judge, period, :leftward)
  middles = Direction.all.map(direction => {
    List.filled_by(2 * period, length => judge.flaws(:middle(Cut { column: 0, direction }, length)))
  })

  Trials { strip: proof_only(strip), corners: rightward + leftward, period, middles }
}

fn corners_toward(judge: Judge, period: Size, direction: Direction) -> List<Corner> {
  List.filled_by(period, column => {
    cut = Cut { column, direction }
    Corner { cut, flaws: judge.flaws(:corner(cut)) }
  })
}

// Returns the flaws at the middle of a side that's `length` stitches from end to end.
pub fn Trials.middle(self, cut: Cut, length: Size) -> Flaws {
  from_column_zero = length + 2 * cut.column * cut.direction.step
  @middles[Int(cut.direction)][from_column_zero.floor_mod(2 * @period)]
}

// A band has four corners, and two middles of each kind.
pub fn Trials.penalty(self, corner: Corner, size: Extent) -> Int {
  2 * penalty(corner.flaws)
    + penalty(@middle(corner.cut, size.across))
    + penalty(@middle(corner.cut, size.down))
}

// A corner of a lower rank always wins, whatever that does to the middles of the sides. A wish
// counts for more than strays, but for less than isolated stitches (rule 4 in NOTES.md).
fn Corner.rank(self, wish: Wish?) -> Int {
  defies_wish = wish is some(wanted) and not wanted.allows(@cut)
  worst_first([@flaws.isolated > 0, defies_wish, @flaws.strays > 0])
}

// Returns a rank in which each fault outweighs all of those after it. A tuple would sort the same
// way, but makes the search about 3% slower.
fn worst_first(faults: [Bool; 3]) -> Int {
  var rank = 0
  for has_fault in faults { rank = 2 * rank + Int(has_fault) }
  rank
}

// Whether no other cut of the strip is ahead of `cut`. A corner with no isolated stitch is ahead of
// any that has one, and of two that are alike in that, one with no strays is ahead.
pub spec fn is_preferred(strip: Strip, cut: Cut) -> Bool {
  every other: Cut {
    if has_isolated(strip, cut) != has_isolated(strip, other) {
      has_isolated(strip, other)
    } else {
      has_strays(strip, other) or not has_strays(strip, cut)
    }
  }
}

// Whether `cut` meets the wish, and has no strays unless the other direction isn't wanted, has them
// too or has an isolated stitch.
pub spec fn is_granted(strip: Strip, wish: Wish, cut: Cut) -> Bool {
  other = Cut { ..cut, direction: if cut.direction is :rightward { :leftward } else { :rightward } }
  wish.is_met_by(cut)
    and if wish.is_met_by(other) and has_isolated(strip, other) == has_isolated(strip, cut) {
      has_strays(strip, other) or not has_strays(strip, cut)
    }
}

// Whether `cut` makes a corner with no isolated stitch, or else no cut of the strip does.
pub spec fn avoids_isolation(strip: Strip, cut: Cut) -> Bool {
  not has_isolated(strip, cut) or every other: Cut { has_isolated(strip, other) }
}

// Any cut at all, in any repeat, has the flaws of one that was tried.
proof fn Trials.tried_every_cut(self) {
  claim every cut: Cut {
    any corner in @corners { describes(corner.flaws, @strip, cut) }
  } by {
    first = Cut { ..cut, column: cut.column.floor_mod(@strip.rows[0].size) }
    isolation.cuts_repeat(@strip, cut, first)
  }
}

proof fn Trials.least_rank_grants(self, asked: Wish?, chosen: Corner) {
  require @corners.has(chosen)
  require every other in @corners { chosen.rank(asked) <= other.rank(asked) }

  claim if asked is some(wish) and wish.can_be_met(@strip) { is_granted(@strip, wish, chosen.cut) }

  wish = asked else return
  if not wish.can_be_met(@strip) { return }

  // Both directions were tried at that column, so the chosen corner was ranked against them.
  prove has_cut(@corners, wish.column, :rightward) and has_cut(@corners, wish.column, :leftward)
}

// Returns the best corner for a band whose outer edge has this size.
pub fn Trials.best(self, size: Extent, wish: Wish? = none) -> Corner {
  claim @corners.has(result)
  claim avoids_isolation(@strip, result.cut)
  claim if wish is none { is_preferred(@strip, result.cut) }
  claim if wish is some(wanted) and wanted.can_be_met(@strip) {
    is_granted(@strip, wanted, result.cut)
  }

  proof @tried_every_cut()
  chosen = @corners.min_by(corner => (corner.rank(wish), @penalty(corner, size)))
    else panic("a strip has at least one column")
  proof @least_rank_grants(wish, chosen)
  chosen
}

// Returns the nearest cut with no isolated stitch, if `best` would take such a cut over the wish.
pub fn overruling(strip: Strip, wish: Wish) -> Cut? {
  claim if wish.column < strip.rows[0].size { (result is none) == wish.can_be_met(strip) }
  claim if result is some(cut) { not has_isolated(strip, cut) }

  // Trying every cut is slow on a long strip, and most wishes don't need it.
  judge = Judge(strip)
  for direction in Direction.all {
    cut = Cut { column: wish.column, direction }
    if wish.allows(cut) and judge.flaws(:corner(cut)).isolated == 0 { return none }
  }

  trials = try_all(strip)
  proof trials.tried_every_cut()
  others = trials.corners.filter(corner => corner.flaws.isolated == 0)
  others.min_by(corner => (corner.cut.column - wish.column).abs())?.cut
}
