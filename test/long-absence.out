    0.000s  publish lima 3/4/2 harbor
    0.000s  settle
    1.000s  publish tokyo 3/5/2 airport
    1.000s  crash tokyo
    1.000s  withdraw oslo 3/4/2
    1.000s  settle
    2.000s  show
            | tile   lima         oslo         tokyo
            | 3/4/2  (withdrawn)  (withdrawn)  (down)
            | 3/5/2  (absent)     (absent)     (down)
    2.000s  wait 1m
   62.000s  restart tokyo
   62.000s  show
            | tile   lima      oslo      tokyo
            | 3/4/2  (absent)  (absent)  harbor
            | 3/5/2  (absent)  (absent)  airport
   62.000s  settle
   64.000s  expect tokyo 3/4/2 absent
   64.000s  expect lima 3/5/2 shows airport
   64.000s  the end: every mirror returns, the network settles and all markers expire
            | tile   lima      oslo      tokyo
            | 3/4/2  (absent)  (absent)  (absent)
            | 3/5/2  airport   airport   airport
All rules held.
