#!/bin/sh
# Runs the built program, $PROGRAM, on the largest plans, and checks each chart against its key.
set -eu

head='cloth 65535 x 65535
thread r crimson
thread g green'
band='band
  .rr.rr....
  rrrrrrr...
  .rrrrr..g.
  ..rrr..g.g
  ...r....g.'

check() {
  "$PROGRAM" plan -o chart.svg
  symbols=$(sed -n "/^<g id='stitches'>/,/^<\/g>/p" chart.svg | grep -c '^<use')
  total=$(grep '>in all<' chart.svg | sed -E 's/.*>([0-9,]+) stitches.*/\1/' | tr -d ,)
  if [ "$symbols" != "$total" ]; then
    echo "$1: the chart has $symbols symbols, but its key says $total"
    exit 1
  fi
}

# Writes a plan with a verse of size $1, and $2 bands that each allow the gap $3. Each may have
# another setting, $4.
write_plan() {
  printf '%s\nverse %s\n' "$head" "$1" > plan
  for _ in $(seq "$2"); do printf 'gap %s\n%s\n%s\n' "$3" "${4-}" "$band" >> plan; done
}

write_plan '65500 x 65500' 1 3-12
check 'the largest verse'

write_plan '60 x 40' 6 0-65535
check 'the widest gaps'

write_plan '60 x 40' 100 1-5
check 'a hundred bands'

write_plan '60 x 40' 100 1-5 'corner 4'
check 'a hundred chosen corners'
[ "$(grep -c 'Corners: mirrored at column 4,' chart.svg)" = 100 ]

# A strip of noise, 60 rows by 120 columns.
write_plan '300 x 200' 0 0
awk 'BEGIN {
  srand(1)
  print "band"
  for (row = 0; row < 60; row++) {
    line = "  "
    for (column = 0; column < 120; column++) line = line substr("..rg", int(rand() * 4) + 1, 1)
    print line
  }
}' >> plan
check 'a large strip'

# A strip of 3,000 columns, of which a side of 22 shows 11.
write_plan '20 x 14' 0 0
printf 'gap 0\nband Long\n  %s\n' "$(head -c 3000 /dev/zero | tr '\0' r)" >> plan
check 'a long strip' 2> warning
[ "$(cat warning)" = "framefit: Long: Strip's stitches left out: 2989 of 3000" ]
