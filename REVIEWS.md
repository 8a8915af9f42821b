# Reviews

## 2027-01-07, after `ORDER` was added
**No bug found.**

### What I tried, on the built server
- The ticket's six cases.
- 3,000 random surveys against a model of my own in exact fractions, with an `ORDER` and a `SUMMARY`
  after every section. They had walls, holes, ties, gaps of exactly the limit, and sections on the
  ends of reaches and outside them. Every figure was within the documented rounding.
- About 60 odd percentages, such as `-0`, `.5`, `1e2`, `1,5` and 400,000 digits. Also bad UTF-8,
  CR LF, a layer named `OK`, and lines on each side of 512 KiB.
- 200 reaches with 32 layers, and 20,000 small sections (3 s) or 500 orders (1 s).
  `slow/longest_stretch.py` passed in 35 s. I didn't run `slow/late_reader.py`.
- 100 clients with the largest sections at once, and full servers of 256 MiB and 1 GiB whose clients
  each sent 16 MiB of sections and orders before reading. All got their replies. Of 400 clients
  that connected at once, 149 were told `busy` as they arrived, and the rest got every reply.
- Pauses of 80 s between lines, replies left unread for 80 s, lines split across writes, and a
  shutdown with orders unread.

### For the owner to decide
Each of these follows from README.md or NOTES.md, but could hurt a user. The worst is first.

1. **A refused line leaves no trace in a summary or an order.** Send `DESIGN 0,0 10,0`, `LAYERS sand`,
   `GAP 50`, `SECTION 0 0,-1 10,-1`, `SECTION 25 0,-10.0001 10,-10` and `SECTION 50 0,-1 10,-1`. The
   middle section gets `bad_number`, and `ORDER 10` then gives `unsurveyed=0 order=550`. With `-10`
   there, it gives `order=3025`. Likewise, a `REACH` that's refused for overlapping by a millimeter
   drops out of the site, with `unsurveyed=0`. Someone who uploads a file and reads only the last
   reply would order far too little. Should `SITE` say how many lines were refused?
2. **One layer's orders can be short over the whole site.** This is the open question in NOTES.md.
   Send `LAYERS sand 0 topping`, `GAP 200`, 200 reaches of 1 m from chainage 0, each with
   `0,9.9 10,9.9`, and sections at 0 and 200 with `0,-10.1 10,-10.1`. With `ORDER 10`, the topping's
   orders add up to 21,600 where 21,780 is needed, and the sand's are 180 over. `SITE` is right,
   but a planner who buys each material separately is short. Should each layer's sum be near too?
3. **Half a line loses the survey after a minute.** I sent a plan, a section and `SECTION 1 0,`, and
   got `timed_out`. A vessel whose software writes through a block buffer would do that whenever it
   pauses for a minute, though a silence between lines may last an hour. Is a minute enough?
4. **A stranger can hold a place by sending one line.** With `STET_MEMORY=256M`, five connections
   from one address that had sent only `GAP 50` kept the next client out. Each may then be silent
   for an hour. Will the server only be on a trusted network?
5. **Volumes are inexact on a site near the protocol's limits.** Send `DESIGN -100000,0 100000,0.001`
   and two sections 20,000 km apart, level at 0 with a point every 10.001 m. They give 1,999,998,010
   m³ for an exact 2,000,000,000. That's within NOTES.md's bound, and no real site comes near it.
