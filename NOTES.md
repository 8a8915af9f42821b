# Notes

## Open questions about the spec
- **Does the gap limit also apply inside a section?** We assume so. Two neighboring points that are
  further apart than the limit leave the seabed between them unsurveyed, as two sections do.
- **What if a section is narrower than the design?** We extend nothing. A volume is claimed only at
  the offsets that both neighboring sections cover, and the rest is reported as unsurveyed.
- **What shape is a fill layer?** We take it to be a level band between two heights. The lowest has
  no bottom and the highest has no top, so material to remove always belongs to a layer too.
- **Is a total rounded, or are its layers?** We round each layer's running volume, and a total is the
  sum of its layers. Rounding the total and sharing it out could make a layer's running volume fall.
  The price is that a total may be off by half a cubic meter for each layer.
- **Where does the site begin and end along the shore?** The spec doesn't say, so the survey runs from
  its first section to its last. The shore beyond them isn't reported as unsurveyed.
- **How long may a client leave its replies unread?** We allow an hour, as for silence, so an upload
  that takes longer has to read as it goes. With no limit, a stuck client would keep its place forever.
- **Do many connections matter more than large uploads?** We let in only as many clients as could all
  send 16 MiB ahead at once. A smaller allowance would let in more, up to three times as many.
- **Is a nanometer fine enough?** We assume so. Its error, given below, is far under a cubic meter on
  a real site, but can be hundreds or thousands of them on one that nears the protocol's limits.

## Rules that must always hold
1. Material to remove never cancels material to add, within a section or between sections.
2. No volume is claimed across a gap wider than the agreed limit.
3. Every part of the design between my first and last sections is either measured or reported to me
   as unsurveyed, and never both.
4. The layers' whole cubic meters add up exactly to each total that I'm given.
5. A layer's volume is the average of its areas in two neighboring sections times the distance
   between them, and rounding doesn't build up, however many sections I send.
6. A line that's refused changes nothing in my survey, and nor does anyone else's survey.
7. Once I'm let in, I get all of my replies if I keep to README.md's limits, unless the server stops.

## Other rules
- A gap of exactly the limit is measured across.
- Ground outside the design's offsets is ignored. A section that misses the design altogether is
  accepted, and leaves the stretches on both its sides unsurveyed.
- A volume is never carried past a section. If one has a hole, its two neighbors aren't averaged
  across it, even if they're within the limit of each other.
- A refused section is passed over, so the next is averaged with the last one that was accepted.
- A number with a nonzero digit past the millimeter is refused, and not rounded.
- Areas are measured to the nanometer. So a layer's area may be out by 2 nm times the design's width,
  plus 1 nm times all that ground and design rise and fall. The first part comes to at most 2 m³ for
  each 1,000 km² of site, however many sections there are.
- Half a cubic meter rounds up, though a volume that's within that error of a half may go either way.
- A crossing is given to the nearest millimeter, and a half goes to the greater offset.
- A stretch's volume is the growth of the rounded running volume, so two equal stretches may differ
  by a cubic meter in each layer.
- Unsurveyed square meters are rounded up, so 0 means that nothing was missed.
- Ground that only touches the design doesn't cross it. Ground that runs along the design and then
  changes sides crosses where it leaves. No crossing is reported inside a hole.
- A vertical step makes a crossing only if the ground is on different sides before and after it.
- A layer's name is a letter and then up to 31 letters, digits, `_` or `-`. No two are the same.
- Commands are in capitals, and blank lines get no reply. A byte-order mark makes a command unknown.
- A number may have a `+` or an exponent, as in `1.5e3`.
- A height between layers can't be exactly ±1,000 m, since that would leave a layer empty.
