Moniya to Ijaye: 12000 m at 7.5 GHz
Survey: 25 points, largest gap 500 m, limit 500 m

NOT APPROVED: no pair of free mounts passes every case. The highest fails like this:

Moniya 45 m, Ijaye 42 m
  Limiting obstacle: iroko tree at 9500 m, with 4.211 m too little room (standard)
  Free-space loss: 131.54 dB
  Case             Margin     Needs  Clearance    Needs  Over                  Result
  standard       33.08 dB  30.00 dB    4.684 m  8.895 m  iroko tree at 9500 m  obstructed
  subrefraction  28.37 dB  20.00 dB    2.355 m  5.337 m  iroko tree at 9500 m  obstructed
  heavy rain     15.20 dB  10.00 dB    4.684 m  5.337 m  iroko tree at 9500 m  obstructed

CUTTING PLAN: 2 cuts, 6.9 m in all.
  teak plantation at 3000 m: from 30 m to 27.4 m
  iroko tree at 9500 m: from 42 m to 37.7 m

Moniya 45 m, Ijaye 42 m
  Limiting obstacle: teak plantation at 3000 m, with 0.026 m to spare (standard)
  Free-space loss: 131.54 dB
  Case             Margin     Needs  Clearance    Needs  Over                       Result
  standard       33.08 dB  30.00 dB    9.510 m  9.484 m  teak plantation at 3000 m  passes
  subrefraction  33.08 dB  20.00 dB    6.862 m  5.691 m  teak plantation at 3000 m  passes
  heavy rain     15.20 dB  10.00 dB    9.510 m  5.691 m  teak plantation at 3000 m  passes
