# Reviews

## 2027-01-07, after `ORDER` was added
**No bug found.**

### What I tried, on the built server
- The ticket's six cases.
- 3,000 random surveys against a model of my own in exact fractions, with an `ORDER` and a `SUMMARY`
  after every section. They had walls, holes, ties, gaps of exactly the limit, and sections on the
  ends of reaches and outside them. Every figure was within the documented rounding.
- About 60 odd percentages, such as `-0`, `.5`, `1e2`, `1,5` and 400,000 digits. Also bad UTF-8,
  CR LF, a layer named `OK`, and lines on each side of 512 KiB.
- 200 reaches with 32 layers, and 20,000 small sections (3 s) or 500 orders (1 s).
  `slow/longest_stretch.py` passed in 35 s. I didn't run `slow/late_reader.py`.
- 100 clients with the largest sections at once, and full servers of 256 MiB and 1 GiB whose clients
  each sent 16 MiB of sections and orders before reading. All got their replies. Of 400 clients
  that connected at once, 149 were told `busy` as they arrived, and the rest got every reply.
- Pauses of 80 s between lines, replies left unread for 80 s, lines split across writes, and a
  shutdown with orders unread.

### For the owner to decide
Each of these follows from README.md or NOTES.md, but could hurt a user. The worst is first.

1. **A refused line leaves no trace in a summary or an order.** Send `DESIGN 0,0 10,0`, `LAYERS sand`,
   `GAP 50`, `SECTION 0 0,-1 10,-1`, `SECTION 25 0,-10.0001 10,-10` and `SECTION 50 0,-1 10,-1`. The
   middle section gets `bad_number`, and `ORDER 10` then gives `unsurveyed=0 order=550`. With `-10`
   there, it gives `order=3025`. Likewise, a `REACH` that's refused for overlapping by a millimeter
   drops out of the site, with `unsurveyed=0`. Someone who uploads a file and reads only the last
   reply would order far too little. Should `SITE` say how many lines were refused?
2. **One layer's orders can be short over the whole site.** This is the open question in NOTES.md.
   Send `LAYERS sand 0 topping`, `GAP 200`, 200 reaches of 1 m from chainage 0, each with
   `0,9.9 10,9.9`, and sections at 0 and 200 with `0,-10.1 10,-10.1`. With `ORDER 10`, the topping's
   orders add up to 21,600 where 21,780 is needed, and the sand's are 180 over. `SITE` is right,
   but a planner who buys each material separately is short. Should each layer's sum be near too?
3. **Half a line loses the survey after a minute.** I sent a plan, a section and `SECTION 1 0,`, and
   got `timed_out`. A vessel whose software writes through a block buffer would do that whenever it
   pauses for a minute, though a silence between lines may last an hour. Is a minute enough?
4. **A stranger can hold a place by sending one line.** With `STET_MEMORY=256M`, five connections
   from one address that had sent only `GAP 50` kept the next client out. Each may then be silent
   for an hour. Will the server only be on a trusted network?
5. **Volumes are inexact on a site near the protocol's limits.** Send `DESIGN -100000,0 100000,0.001`
   and two sections 20,000 km apart, level at 0 with a point every 10.001 m. They give 1,999,998,010
   m³ for an exact 2,000,000,000. That's within NOTES.md's bound, and no real site comes near it.

## 2027-01-07, a second look, where the first didn't
**One bug found.** I saw it only on a very small server, and never saw a wrong figure.

### Bug: a full server resets a client that keeps to every limit
**Input.** Start the server with `STET_MEMORY=96M`, which lets in two clients. Both send this survey
at the same time, wait 2 s after the last byte, and then read. It has 16,354,084 bytes, which is
under 16 MiB, and every line is valid.

```python
def zigzag(shift, height):
    return " ".join(f"{5 * i - 99_999 + shift},{height * (-1) ** i}" for i in range(20_000))

survey = f"DESIGN {zigzag(0, 1000)}\nLAYERS a 0 b\nGAP 50\n"
survey += "".join(f"SECTION {i} {zigzag(1 + i % 2, -1000)}\n" for i in range(65)) + "END\n"
```

**Right answer.** Each client gets all 69 replies, as one does that's alone on that server. Rule 7 in
NOTES.md says "Once I'm let in, I get all of my replies if I keep to README.md's limits".

**What it did.** In 13 of 20 runs, a client's connection was reset with no `ERR`, and it could read
only its first four replies. The server logged `task stopped: Memory (the process's limit is 96 MB,
with 61 MB in use, …)`. A client with such a survey was also reset in 6 of 20 runs when the other
mixed in lines of nearly 512 KiB that are refused, such as `ORDER 1 1 1 …`.

**How far it goes.** At 97M, 4 of 16 clients were reset. None was on full servers of 98M, 100M, 128M,
144M, 192M, 240M, 480M or 1G, in 2 to 8 runs each. Nor was one at 96M with 72,000 small sections.

### What else I tried, on the built server
- 100 long or dense random surveys against a model of my own, with 71,000 sections and 1.1 million
  crossings in all. They had up to 3,000 sections, 6,000 points, 200 reaches and 32 layers. Every
  crossing and patch was exact, and every area, volume and order was within its rounding.
- The hour's limits, on the real clock: 57 minutes of silence, and 57 minutes with up to 100,000
  replies unread, after `END`, after a half-close and while still sending. All the replies came.
  `slow/late_reader.py` passed too.
- Blank lines before a pause, lines that each took 50 s, and replies read 8 or 9 minutes after
  `line_too_long` or `timed_out`.
- 60 MiB from each client of a full server, which kept up to 16 MiB ahead of the replies. Also 20,000
  connections in a row, which left no memory or files behind.
- What a survey file might hold: `1+250`, decimal commas, `nan`, `-9999`, a Unicode minus, a comment,
  a bare CR, a no-break space, sections in reverse, and every number at its limit.

### For the owner to decide
The first review's five questions are still open. These are new, and the worst is first.

1. **A design that ends above the seabed gives a short order, with no warning.** NOTES.md says that
   ground outside the design's offsets is ignored. Send `DESIGN 0,4 60,4 100,-6`, `LAYERS sand`,
   `GAP 50`, and sections at 0 and 50 with `0,-16 50,-16 100,-16 150,-16`. `ORDER 10` gives
   `unsurveyed=0 order=99000`, for a bank that ends in a 10 m cliff of sand. With the same slope carried
   on to the seabed, as `140,-16`, it gives 110,000. Should a reply say that the design ends in mid-water?
2. **A small survey slows down a lot beside many large ones.** 500 sections of 200 points took 0.07 s
   alone, and 35 s on four cores while 20 others streamed sections of 20,000 points in 32 layers.
   A new client's survey of 1,000 two-point sections took 17 s. Will there be so many at once?
3. **A client that hasn't yet sent a line can lose its place.** With `STET_MEMORY=64M`, I connected
   and was silent for 7 s. A second client then got the one place, and the first got `busy`. That's
   the server library's way, and no survey is lost, but README.md says that a connection may be silent
   for an hour, and that it's the newcomer who is told `busy`. Should the first keep its place?
