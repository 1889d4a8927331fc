Moniya to Ijaye: 12000 m at 7.5 GHz
Survey: 25 points, largest gap 500 m, limit 500 m

APPROVED: 3 choices of lowest heights.

Moniya 30 m, Ijaye 42 m
  Limiting obstacle: teak plantation at 3000 m, with 0.176 m to spare (standard)
  Free-space loss: 131.54 dB
  Case             Margin     Needs  Clearance    Needs  Over                       Result
  standard       33.83 dB  30.00 dB    9.660 m  9.484 m  teak plantation at 3000 m  passes
  subrefraction  33.83 dB  20.00 dB    7.012 m  5.691 m  teak plantation at 3000 m  passes
  heavy rain     15.95 dB  10.00 dB    9.660 m  5.691 m  teak plantation at 3000 m  passes

Moniya 36 m, Ijaye 27 m
  Limiting obstacle: teak plantation at 3000 m, with 0.926 m to spare (standard)
  Free-space loss: 131.54 dB
  Case             Margin     Needs  Clearance    Needs  Over                       Result
  standard       33.53 dB  30.00 dB   10.410 m  9.484 m  teak plantation at 3000 m  passes
  subrefraction  33.53 dB  20.00 dB    7.762 m  5.691 m  teak plantation at 3000 m  passes
  heavy rain     15.65 dB  10.00 dB   10.410 m  5.691 m  teak plantation at 3000 m  passes

Moniya 45 m, Ijaye 21 m
  Limiting obstacle: granite outcrop at 8500 m, with 2.334 m to spare (standard)
  Free-space loss: 131.54 dB
  Case             Margin     Needs  Clearance    Needs  Over                       Result
  standard       33.08 dB  30.00 dB   12.289 m  9.955 m  granite outcrop at 8500 m  passes
  subrefraction  33.08 dB  20.00 dB    9.371 m  5.973 m  granite outcrop at 8500 m  passes
  heavy rain     15.20 dB  10.00 dB   12.289 m  5.973 m  granite outcrop at 8500 m  passes
