# Notes

## Open questions about the spec
None.

## Rules that must always hold
1. Material to remove never cancels material to add, within a section or between sections.
2. No volume is claimed across a gap wider than the agreed limit, however short its parts are.
3. Every part of every reach, up to my last section, is either measured or reported to me as
   unsurveyed, and never both. With `DESIGN`, the one reach begins at my first section.
4. The layers' whole cubic meters add up exactly to each total that I'm given. That includes orders:
   a reach's `VOLUME` lines add up to its `SUBTOTAL`, and the `SUBTOTAL` lines to `SITE`.
5. A layer's volume in a part of a stretch is the average of its areas in the two neighboring
   sections, against that reach's design, times the part's length. Rounding doesn't build up,
   however many sections and reaches I send.
6. Apart from the count in rule 12, a line that's refused changes nothing in my survey. Nor does
   `SUMMARY`, `ORDER` or anyone else's survey.
7. Once I'm let in, I get all of my replies if I keep to README.md's limits, unless the server stops.
   I'm let in, and a place is mine, only once my first line has arrived.
8. For each layer, the reaches' whole cubic meters add up exactly to its running volume, to add and
   to remove alike, and none is negative.
9. Splitting a reach into two with the same profile changes no `LAYER` or `TOTAL` line.
10. Every `order` is less than a cubic meter from its line's `add` with my percentage on top, and the
    site's is never under it.
11. Apart from its orders, all of `ORDER`'s figures are the summary's.
12. A summary or an order tells me exactly how many of my plan's and sections' lines have been
    refused, if any have.

## Other rules
- The gap limit also applies inside a section. Two neighboring points that are further apart than the
  limit leave the seabed between them unsurveyed, as two sections do.
- A section that's narrower than the design isn't extended. A volume is claimed only at the offsets
  that both neighboring sections cover, and the rest is reported as unsurveyed.
- A fill layer is a level band between two heights. The lowest has no bottom and the highest has no
  top, so material to remove always belongs to a layer too.
- Each layer's running volume is rounded, and a total is the sum of its layers. So a running volume
  never falls, and a total may be off by half a cubic meter for each layer.
- With `DESIGN`, the site runs from the first section to the last, and the shore beyond them isn't
  reported as unsurveyed. With `REACH`, the site is the reaches, wherever the sections are.
- A client may leave its replies unread for an hour, so a longer upload has to read as it goes.
- The server lets in only as many clients as could all send 16 MiB of the largest lines ahead at once.
  One that's too small for any still starts, says so in its log, and tells every client `busy`.
- A gap of exactly the limit is measured across.
- A section that misses the design altogether is accepted, and leaves the stretches on both its sides
  unsurveyed.
- A volume is never carried past a section. If one has a hole, its two neighbors aren't averaged
  across it, even if they're within the limit of each other.
- A refused section is passed over, so the next is averaged with the last one that was accepted.
- A number with a nonzero digit past the millimeter is refused, and not rounded.
- Areas are measured to the nanometer. So a layer's area may be out by 2 nm times the design's width,
  plus 1 nm times all that ground and design rise and fall. The first part comes to at most 2 m³ for
  each 1,000 km² of site, however many sections there are. The error is far under a cubic meter on a
  real site, but can be hundreds or thousands of them on one that nears the protocol's limits.
- Half a cubic meter rounds up, though a volume that's within that error of a half may go either way.
- A crossing is given to the nearest millimeter, and a half goes to the greater offset.
- A stretch's volume is the growth of the rounded running volume, so two equal stretches may differ
  by a cubic meter in each layer. So may two equal reaches.
- For orders, the running sum of the `VOLUME` lines is rounded up, in the reply's order, and each line
  gets what that grows by. So two lines with the same `add` may differ by a cubic meter in their `order`.
- Unsurveyed square meters are rounded up, so 0 means that nothing was missed. A summary rounds each
  reach's, so `SITE` may show a little more than `running_unsurveyed` even when the survey is over.
- Ground that only touches the design doesn't cross it. Ground that runs along the design and then
  changes sides crosses where it leaves. No crossing is reported inside a hole.
- A vertical step makes a crossing only if the ground is on different sides before and after it.
- A name is a letter and then up to 31 letters, digits, `_` or `-`. No two layers have the same one,
  and no two reaches, but a reach may have a layer's.
- A `REACH` with several faults is refused for the line's own first, from left to right, and `from`
  not being less than `to` is one of those. Then come `already_set`, `reach_order`, `same_name`,
  `too_many_reaches` and `too_many_points`.
- Commands are in capitals, and blank lines get no reply. A byte-order mark makes a command unknown.
- A number may have a `+` or an exponent, as in `1.5e3`. One beyond about ±9.2e15 can't be read, so
  it gets `bad_number` and not `out_of_range`. Both go for a percentage too.
- A height between layers can't be exactly ±1,000 m, since that would leave a layer empty.
