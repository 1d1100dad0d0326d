import ./sketch { strip_of }

fn rightward(column: Int) -> Cut { Cut { column, direction: :rightward } }
fn flaws(picture: Str, mirror: Mirror) -> Flaws { Judge(strip_of(picture)).flaws(mirror) }

const diamond = ".a... aaa.. .a..."
const bar = "..... aaa.. ....."

test "a motif that's symmetric about the mirror comes through whole" {
  expect flaws(diamond, :corner(rightward(0))) == Flaws {}
  expect flaws(diamond, :corner(Cut { column: 2, direction: :leftward })) == Flaws {}
  expect flaws(diamond, :middle(rightward(0), 3)) == Flaws {}
}

test "a mirror between two motifs spoils neither" {
  expect flaws(bar, :corner(rightward(2))) == Flaws { bareness: 100 }
  expect flaws(bar, :middle(rightward(0), 8)) == Flaws {}
}

test "a motif that's cut or joined to its reflection is broken" {
  expect flaws(bar, :corner(rightward(0))) == Flaws { broken: 1, kinks: 3 }
  expect flaws(bar, :corner(rightward(3))) == Flaws { broken: 1, kinks: 2 }
  expect flaws(bar, :middle(rightward(0), 6)) == Flaws { broken: 1, has_seam: true }
}

test "the last stitch of a motif is a stray, and isolated if nothing touches it" {
  scrap = Flaws { strays: 1, broken: 1, scraps: 1, kinks: 1 }
  expect flaws(bar, :corner(rightward(1))) == Flaws { ..scrap, isolated: 1, bareness: 44 }
  expect flaws(bar, :middle(rightward(0), 11)) == Flaws { ..scrap, isolated: 1, has_seam: true }
  expect flaws("bbbbb aaa.. .....", :corner(rightward(1))) == Flaws { ..scrap, kinks: 4 }
}

test "a stitch that the strip draws by itself isn't a stray" {
  expect flaws(".a.. aba. .a..", :corner(rightward(0))) == Flaws {}
  expect flaws("a...", :corner(rightward(0))) == Flaws { isolated: 1 }
}

test "a running line is never broken" {
  expect flaws("a. .a", :corner(rightward(each(0, 1)))).broken == 0
}

test "a bar that's doubled in a running pattern is a kink" {
  comb = "a... aaaa"
  expect flaws(comb, :middle(rightward(0), 9)) == Flaws {}
  expect flaws(comb, :middle(rightward(0), 10)) == Flaws { kinks: 4, has_seam: true }
}

test "motifs that are whole but unevenly spaced make a seam" {
  expect flaws("a.....", :middle(rightward(0), 7)) == Flaws {}
  expect flaws("a.....", :middle(rightward(0), each(5, 6, 8))) == Flaws { has_seam: true }
}

test "a seam is found wherever in a long repeat it is" {
  strip = "{".".repeat(each(0..20))}a".pad_end(21, '.')
  column = strip.find('a') else panic("it has a stitch")
  expect not flaws(strip, :middle(rightward(0), 2 * column + 1)).has_seam
  expect flaws(strip, :middle(rightward(0), 2 * column + 2)).has_seam
}
