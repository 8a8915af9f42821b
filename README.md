# Fill Between Cross Sections

This server tells the planners of a land reclamation how much sand is still missing. You send it the design and its fill layers over TCP, and then *cross sections*, which are lines of seabed heights measured at intervals along the shore. It replies with the volumes to add and to remove, the places that the survey has missed, and how much fill to order.

## A first survey
Paste this into bash, in the project's folder. It builds and starts the server, sends three sections, and asks for an order with 10% extra for fill that settles or washes away.

```bash
stet build
tmp/main --listen 127.0.0.1:9000 &
sleep 1

exec 3<>/dev/tcp/127.0.0.1/9000
cat >&3 <<SURVEY
DESIGN 0,4 60,4 100,-6
LAYERS sand 0 topping
GAP 50
SECTION 0 0,-2 50,-4 100,-4
SECTION 25 0,-3 50,-5 100,-2
SECTION 100 0,-3 50,-5 100,-7
ORDER 10
END
SURVEY
cat <&3
```

The design is level at a height of 4 m for 60 m out from the shore, and then slopes down. It's sand up to a height of 0, and topping above that. No volume is to be claimed across a gap of more than 50 m.

Each line gets a reply. The second section is 25 m from the first, and its reply gives the volumes between them:

    CROSSING offset=87.097
    AREA sand add=328.806 remove=25.806
    AREA topping add=272 remove=0
    LAYER sand add=7685 remove=423 running_add=7685 running_remove=423
    LAYER topping add=6800 remove=0 running_add=6800 running_remove=0
    TOTAL add=14485 remove=423 running_add=14485 running_remove=423 running_unsurveyed=0
    OK

The third is 75 m further on, which is over the limit, so its reply ends:

    UNSURVEYED chainage=25..100 offset=0..100
    LAYER sand add=0 remove=0 running_add=7685 running_remove=423
    LAYER topping add=0 remove=0 running_add=6800 running_remove=0
    TOTAL add=0 remove=0 running_add=14485 running_remove=423 running_unsurveyed=7500
    OK

The order comes to 15,934 m³, which has nothing in it for the 7,500 m² that are unsurveyed:

    VOLUME design sand add=7685 remove=423 order=8454
    VOLUME design topping add=6800 remove=0 order=7480
    SUBTOTAL design add=14485 remove=423 unsurveyed=7500 order=15934
    SITE add=14485 remove=423 unsurveyed=7500 order=15934
    OK

The server keeps running until you stop it, which `kill $!` does in the same shell.

### A design that changes along the shore
In place of `DESIGN`, send a `REACH` for each length of shore that has its own design. Paste this while the server is still running:

```bash
exec 3<>/dev/tcp/127.0.0.1/9000
cat >&3 <<SURVEY
LAYERS sand 0 topping
GAP 50
REACH bank 0 30 0,2 10,2
REACH quay 30 100 0,4 20,4
SECTION 10 0,-2 20,-2
SECTION 50 0,-4 20,-4
SUMMARY
END
SURVEY
cat <&3
```

The summary gives the figures for each reach, and for the whole site:

    VOLUME bank sand add=600 remove=0
    VOLUME bank topping add=400 remove=0
    SUBTOTAL bank add=1000 remove=0 unsurveyed=100
    VOLUME quay sand add=1200 remove=0
    VOLUME quay topping add=1600 remove=0
    SUBTOTAL quay add=2800 remove=0 unsurveyed=1000
    SITE add=3800 remove=0 unsurveyed=1100
    OK

## Before you rely on an order
- If a summary or an order has a `REFUSED` line, its figures may be far out, even with `unsurveyed=0`. Look for the `ERR` lines in the earlier replies.
- An order has nothing in it for unsurveyed seabed, so it may be short of what the whole job needs.
- Ground outside the design's offsets is ignored. A design that stops above the seabed is measured as if it ended in a wall, so draw a slope all the way down.
- One layer's orders, added up over the reaches, may be over or under by nearly a cubic meter for each reach.
- Areas are measured to the nanometer. That costs far less than a cubic meter on a real site, but can cost hundreds or thousands on one that nears the limits below. NOTES.md gives the bound, and the other rules of rounding.

## The protocol
Each connection is one survey. A command is one line of words, ended by LF or CR LF. Numbers have up to three decimal places, and all but `ORDER`'s are in meters. A *chainage* is a distance along the shore, and an *offset* is a distance across it. Before the first section, send the plan, in any order: `LAYERS` and `GAP` once each, and either one `DESIGN` or one or more `REACH` lines.

| Command | Meaning |
|-|-|
| `DESIGN offset,height …` | Gives the finished profile, which is the same all along the shore. Straight lines join the points. Offsets mustn't decrease, and two points at one offset make a vertical wall. |
| `REACH name from to offset,height …` | Gives the design between two chainages. Each reach has its own name, and begins at or after the end of the one before. Shore outside every reach is neither measured nor unsurveyed. |
| `LAYERS name [height name] …` | Names the layers from the bottom up, with the height at which each gives way to the next. |
| `GAP limit` | Sets the widest gap to measure across, between two sections or two points of a section. A gap of exactly the limit is measured. |
| `SECTION chainage offset,height …` | Gives the measured ground, written like the design. Chainages must increase. |
| `SUMMARY` | Asks for the figures so far, by reach. It changes nothing, and may be sent whenever a section could be. |
| `ORDER percent` | Asks for the summary, with how much fill to order. The percentage is from 0 to 100, has no `%` sign, and isn't remembered. |
| `END` | Closes the connection. |

### Refused lines
Every reply ends with `OK`, or is the one line `ERR code advice`. A refused line changes nothing but the `REFUSED` count, so the next section is averaged with the last one that was accepted.

You may carry on after an `ERR`, unless its code is `unknown_command`, `line_too_long`, `unfinished_line`, `timed_out`, `busy` or `shutting_down`, which close the connection. A shutdown may also cut a section's reply short between two reaches, and then its `ERR` comes in place of the rest.

### A section's reply
Before its `OK`, a section's reply has these lines:

| Line | Meaning |
|-|-|
| `CROSSING` | Each offset at which the ground passes through the design. |
| `AREA` | Each layer's square meters in this section, over the surveyed part of the design. |
| `UNSURVEYED` | Each patch since the section before for which no volume is claimed, by chainage and then offset. Patches aren't joined across reaches. The first section lists every reach's part before it. |
| `LAYER` | Each layer's whole cubic meters, since the section before and since the first. |
| `TOTAL` | The sums of the `LAYER` lines, and the square meters of seabed left unsurveyed so far. |

`CROSSING` and `AREA` use the reach that holds the section's chainage, ends included, or the later one where two meet. A section outside every reach has no crossings and zero areas, but is still a neighbor.

The *stretch* between two sections has a *part* in each reach that it overlaps. A part's volume is the average of both sections' areas against that reach's design, times the part's length. The gap limit is on the whole stretch, however short its parts.

Only the offsets that both sections cover count, and the rest are unsurveyed. A section doesn't cover anything beyond its ends, or in a *hole*, which is two neighboring points further apart than the gap limit. So next to a short section or a hole, the areas that are averaged are smaller than the `AREA` lines.

### A summary or an order
A summary has these lines before its `OK`. With `DESIGN`, it has one reach named `design`, from the first section to the last.

| Line | Meaning |
|-|-|
| `VOLUME` | For each reach and layer, the layer's volume in this and all earlier reaches, rounded, less that in the earlier ones alone, rounded. |
| `SUBTOTAL` | The sums of a reach's `VOLUME` lines, and its square meters that aren't yet measured, including those beyond the last section. |
| `SITE` | The sums of the `SUBTOTAL` lines. |
| `REFUSED` | Written `REFUSED lines=N`, and left out if N is 0. N is how many `DESIGN`, `REACH`, `LAYERS`, `GAP` and `SECTION` lines on this connection have got an `ERR`, whatever its code. |

The server can't tell whether a later line corrects an earlier one, so the `REFUSED` count never falls. A refused `SUMMARY`, `ORDER` or `END` isn't counted.

`ORDER` gives the same lines, and ends all but `REFUSED` with `order`, which is its `add` with the percentage on top, in whole cubic meters. The site's is rounded up. The others are rounded up or down, so that they add up exactly to their `SUBTOTAL` and to `SITE`.

## Limits
**Sizes**
- A line may have 512 KiB before its line ending.
- A profile may have 20,000 points.
- A plan may have 32 layers and 200 reaches. The reaches may have 20,000 points among them.
- Heights may be within ±1,000 m, offsets within ±100 km, and chainages within ±10,000 km.
- You may send 16 MiB ahead of the replies that you've read.

**Times**
- Send a line as soon as you connect, since your place on the server is only yours once the first has arrived. Until then, a full server may give it to a newcomer, usually after five seconds, and tell you that it's `busy`.
- Once you have your place, you may be silent for an hour.
- A line may take an hour to arrive, from its first byte.
- If replies wait unread for an hour, the connection may be reset with no `ERR`, even while you're sending. So a longer upload has to read as it goes.
- Both sections are measured again for each reach between them, so the largest two take about a minute over 200 reaches.

## Running a server
Run it only on a trusted network. There's no sign-in or encryption, and any client can slow the others, or hold a place for an hour with each line.

Nothing is saved, so if a connection drops, send the survey again.

The server takes one connection for each 72 MiB of memory, or about 14 for each GiB, and tells any more that they're `busy`. With 48 to 72 MiB it still takes one, and with less it takes none. That's the machine's or the container's memory, unless you set a limit such as `STET_MEMORY=2G`.

## What's proved
The compiler proves the rules below for every input, when you run `stet prove`. The proofs begin once a line's words and numbers have been read and found valid, and end with the figures for its reply. The rules on refused lines go further: they cover invalid lines too, and the count is proved as far as the reply's text. The proofs don't rule out an internal error, such as an overflow, which would end that one connection.

**Gaps and holes**
- Each reach's part of a stretch is accounted for once, in order, before the totals are given. Shore outside the reaches never is. The first section accounts for all that the reaches have before it, or for nothing with `DESIGN`.
- Before the first section, or between two that are further apart than the limit, no volume is claimed and the running volumes don't change.
- In those two cases, the design's whole width is reported as unsurveyed. Otherwise, an offset is unsurveyed exactly when either section stops short of it or has a hole there.
- Every other offset of the design is measured, and none is both measured and unsurveyed. So no volume comes from a hole.
- `running_unsurveyed` starts at 0, and is the area of the patches reported so far, rounded up.

**Volumes**
- A layer's volume to add starts at 0. Each part adds its length times the average of the layer's areas to add in the two sections. Those areas are against that reach's design, over the measured offsets.
- The volume to remove grows in the same way, by the areas to remove. Neither volume ever falls.
- A layer's running volume is within half a cubic meter of the unrounded sum of its parts, and grows by exactly what's reported for the stretch.
- Each total is the sum of its layers. The layers cover every height, without overlapping.

**Summaries**
- For each layer, the reaches' whole cubic meters add up exactly to its running volume, to add and to remove alike, and none is negative. A part changes only its own reach's figures.
- A reach's `unsurveyed` is the area of the patches reported in it, plus all of it that's beyond the last section, rounded up.
- `SUBTOTAL` is the sum of its `VOLUME` lines, and `SITE` of the `SUBTOTAL` lines.

**Orders**
- Every `order` is less than a cubic meter from its line's `add` with the percentage on top, and the site's is never under that. So an order is at least its `add` and at most twice that.
- A reach's order is the sum of its layers' orders, and the site's is the sum of the reaches'.
- `ORDER` starts from the same figures as `SUMMARY`. Writing them out unchanged, with each order on the right line, is only tested.

**Areas**
- A section's `AREA` lines are measured against the last reach that holds its chainage. If none does, they're zero, and it has no crossings.
- A section is measured in vertical *strips*, in which ground and design are both straight. The strips cover each measured offset once, and no others. Their heights are those of the profiles that were sent, rounded down to a nanometer. A layer's area, for a volume or for an `AREA` line, is the sum over the strips.
- In a strip, a layer's area to add is the part of it that's above the ground and below the design, and its area to remove is the part that's the other way around. That holds where the two cross, so neither cancels the other. Each is right to within a nanometer times the strip's width, plus half a nanometer times what the two lines rise or fall in it.
- Nothing at all is removed in a strip whose ground stays under the design, or added in one whose ground stays over it.

**Commands**
- `DESIGN`, `LAYERS` and `GAP` are accepted once each, though `DESIGN` is refused after a `REACH`.
- A reach is accepted exactly when there's no `DESIGN` or section yet, it begins at or after the others' ends, its name is new, and it's within the limits on reaches and points.
- Whatever is accepted into the plan stays as it was sent.
- Once the plan is complete, a summary or an order is always given, and a section is accepted exactly when it's further along than the last.
- A refused line, a summary or an order leaves the plan and the survey as they were.
- The count of refused lines starts at 0. It grows by one for each line of the plan or section that gets an `ERR` and leaves the connection open, and for no other line. Once it's over 0, every summary and order ends with it. Telling which command a refused line was meant for is only tested, and so is leaving `REFUSED` out at 0.

## What's only tested
- Reading a line's words and numbers is only tested, and so is which `ERR` code a refused line gets.
- Writing the figures into a reply is only tested, and so are the constants that turn exact areas and volumes into square and cubic meters.
- The crossings are only tested.
- Tests show that splitting a reach in two changes no `LAYER` or `TOTAL` line, and that a `VOLUME` figure is the difference of the two rounded sums. Only what each single part adds is proved.
- A section's reply goes out one reach at a time, and sending all of it is only tested. Each command checks, as it runs, that the reply before it is complete.
- The bound in NOTES.md on a whole section's rounding error is only tested. Its two parts, a strip's heights and a strip's area, are proved separately.
- Connections, timeouts, memory and shutdown are only tested. So are the largest inputs, handing a session to a helper thread and back, and that clients don't affect each other.

`stet test --scripts` runs the tests. Random surveys compare every line of every reply with an independent model, which is in src/model/. They have a `DESIGN` or up to 12 reaches, with summaries, orders and refused lines mixed in. Their sites range from millimeters wide to nearly the protocol's limits, and some run three at a time through the whole server. Each has eight sections of up to 60 points, so longer and denser surveys have hand-picked cases alone.

The memory that a client needs was measured. `test/memory.py` fills the smallest servers that take one to four clients, and each client sends 16 MiB of the heaviest lines.

`slow/late_reader.py` takes seven minutes and `slow/longest_stretch.py` takes one, so `stet test --scripts` leaves them out. Run them by hand after `stet build`.
