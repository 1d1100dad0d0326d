title Anna & Tom, 12 June 2027
verse 63 x 44
cloth 150 x 130

thread r #b3263e Deep rose
thread p #eb9fae Pale pink
thread g #3f6b45 Forest green
thread l #9dbb7c Sage
thread y #dcae45 Old gold
thread b #5b7fae Cornflower blue

band Forget-me-nots
  .b..
  byb.
  .b..

band Hearts
  .rr.rr....
  rpprppr...
  rpppppr...
  .rpppr..l.
  ..rpr..l.l
  ...r....l.

gap 1-3
band Gold rule
  y

band Carnations and strawberries
  ...p.p.p............
  ...ppppp......ggg...
  ..pprrrpp....g.g.g..
  ....prp.....g..g..g.
  .....g.....g..lll..g
  g..l.g.l..g..rrrrr..
  .g..lgl..g...ryryr..
  ..g..g..g....rrrrr..
  ...g.g.g......ryr...
  ....ggg.......rrr...
  ...............r....

gap 1
band Picot edge
  y...
  yy.y
