# Notes

## Rules that must always hold
1. Material to remove never cancels material to add, within a section or between sections.
2. No volume is claimed across a gap wider than the agreed limit, however short its parts are.
3. Every part of every reach, up to my last section, is either measured or reported to me as
   unsurveyed, and never both. With `DESIGN`, the one reach begins at my first section.
4. A layer's volume in a part of a stretch is the average of its areas in the two neighboring
   sections, against that reach's design, times the part's length. Splitting a reach into two with
   the same profile changes no `LAYER` or `TOTAL` line.
5. My whole cubic meters add up exactly, to add, to remove and to order alike: the layers to each
   total, and the reaches to `SITE`. A layer's volumes in the reaches add up to its running volume.
   None is negative, and rounding doesn't build up, however many sections and reaches I send.
6. An order has the summary's figures. Every `order` is less than a cubic meter from its line's `add`
   with my percentage on top, and the site's is never under it.
7. A refused line changes nothing in my survey, and nor does `SUMMARY`, `ORDER` or anyone else's
   survey. But a summary or an order tells me exactly how many of my plan's and sections' lines have
   been refused, if any have.
8. I'm let in once my first line has arrived. From then on, I get all of my replies if I keep to
   README.md's limits, unless the server stops.

## Other rules

### Reading a line
- Commands are in capitals, and blank lines get no reply. A byte-order mark makes a command unknown.
- A number, including a percentage, may have a `+` or an exponent, as in `1.5e3`. One with a nonzero
  digit past the third decimal place is refused, and not rounded. One beyond about ±9.2e15 can't be
  read, so it gets `bad_number` and not `out_of_range`.
- A name is a letter and then up to 31 letters, digits, `_` or `-`. No two layers have the same one,
  but a reach may have a layer's.
- A `REACH` with several faults is refused for the line's own first, from left to right, and `from`
  not being less than `to` is one of those. Then come `already_set`, `reach_order`, `same_name`,
  `too_many_reaches` and `too_many_points`.

### Measuring
- A fill layer is a level band between two heights. The lowest has no bottom and the highest has no
  top, so material to remove always belongs to a layer too. A height between layers can't be exactly
  ±1,000 m, since that would leave a layer empty.
- A volume is never carried past a section. One that has a hole, or misses the design altogether, is
  accepted, and its two neighbors aren't averaged across it, even if they're within the gap limit of
  each other.
- Ground crosses the design only where it changes sides, so touching it or a vertical spike through it
  isn't a crossing. Ground that runs along the design and then changes sides crosses where it leaves.
  No crossing is reported inside a hole.

### Rounding
- A crossing is given to the nearest millimeter, and a half goes to the greater offset.
- Areas are measured to the nanometer. So a layer's area may be out by 2 nm times the design's width,
  plus 1 nm times all that ground and design rise and fall. The first part comes to at most 2 m³ for
  each 1,000 km² of site, however many sections there are. The error is far under a cubic meter on a
  real site, but can be hundreds or thousands of them on one that nears the protocol's limits.
- Cubic meters are rounded as running sums, and each figure is what its rounded sum grows by. So two
  equal stretches or reaches may differ by a cubic meter in each layer, and two lines with the same
  `add` by one in their `order`. A layer's running volume goes to the nearest, so a total may be off
  by half a cubic meter for each layer. A half rounds up, though a volume that's within the areas'
  error of a half may go either way. For orders, the sum is that of the `VOLUME` lines, in the reply's
  order, and it's rounded up.
- Unsurveyed square meters are rounded up for each reach in a summary, so `SITE` may show a little
  more than `running_unsurveyed` even when the survey is over.

### Serving
- The server lets in only as many clients as could all send 16 MiB of the largest lines ahead at once.
  One that's too small for any still starts, and says so in its log.
