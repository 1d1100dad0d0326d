# These strips all run one way, so each turns round at the middle of a side.
title Doves and ivy
verse 50 x 36
cloth 130 x 115

thread n #27406b Navy
thread b #8fb1d6 Sky blue
thread g #4a7449 Ivy green
thread w #7a5535 Bark
thread y #dcae45 Old gold

gap 3-13
band Greek key
  nnnnn.
  n...n.
  n.nnn.
  n.n...
  n.nnnn

band Doves
  ....n.....bb...
  ....nn...bbbby.
  bb..nnn..bbb...
  .bbbbnnnbbbb...
  ..bbbbbbbbb....
  ....bbbbbb.....
  ......y.y......

band Ivy
  ....ggg.....
  ...gggg.....
  ...ggg......
  ..w.........
  wwwwwwwwwwww
  ........w...
  .........ggg
  g........ggg
  g.........gg
