# Notes

## Open questions
- **How large is a large survey gap?** The spec gives no figure. Here it's more than 100 m between two rows, or more than a twentieth of the path, unless the link file sets `max_gap_m`. The report prints the limit that it used. Should there be a ceiling that an engineer can't raise?
- **What stands between two survey rows?** Nothing is assumed, and clearance is worked out at the rows alone. So every crest and tall tree needs a row of its own.
- **What is an atmospheric case?** Here it's a k-factor, the share of the first Fresnel zone to keep clear, a loss per kilometre for rain and gases, and the signal margin needed. The engineer supplies all four. No figures for Nigeria's climate are built in.

## Rules that must always hold
1. I'm only told to mount a dish at a position that I said is free.
2. Every listed pair keeps the beam's clear zone above every surveyed point and its trees, and has the signal margin that I asked for, in every one of my atmospheric cases.
3. No listed pair could be replaced by a passing pair that's lower at one end and no higher at the other.
4. No choice is hidden from me: a pair that passes is listed, or else one that's no higher at either end is.
5. A survey with a large gap is never approved, and nor is one that stops short of a tower.
6. Rounding never makes a blocked beam look clear.
