# Fill Between Cross Sections

A TCP server that compares streamed seabed profiles with a reclamation design, and returns running volumes of sand to add and material to remove.

## Running it

    stet build
    tmp/main --listen 127.0.0.1:9000

Each connection is one survey. Nothing is saved, so if a connection drops, send the survey again. There's no sign-in or encryption. The server is for a trusted network, since any client can hold a place for an hour with each line, or slow the others.

The server takes one connection for each 72 MiB of memory, or about 14 for each GiB, and tells any more that they're `busy`. With 48 to 72 MiB it still takes one, and with less it takes none. That's the machine's or the container's memory, unless you set a limit such as `STET_MEMORY=2G`.

A place is only yours once your first line has arrived, so send one as soon as you connect. Until then, a full server may give your place to a newcomer, usually after five seconds, and tell you that it's `busy`.

This sends a survey from bash:

```bash
exec 3<>/dev/tcp/127.0.0.1/9000
cat >&3 <<SURVEY
DESIGN 0,4 60,4 100,-6
LAYERS sand 0 topping
GAP 50
SECTION 0 0,-2 50,-4 100,-4
SECTION 25 0,-3 50,-5 100,-2
SECTION 100 0,-3 50,-5 100,-7
END
SURVEY
cat <&3
```

The second section is 25 m from the first, and its reply is:

    CROSSING offset=87.097
    AREA sand add=328.806 remove=25.806
    AREA topping add=272 remove=0
    LAYER sand add=7685 remove=423 running_add=7685 running_remove=423
    LAYER topping add=6800 remove=0 running_add=6800 running_remove=0
    TOTAL add=14485 remove=423 running_add=14485 running_remove=423 running_unsurveyed=0
    OK

The third is 75 m further on, which is over the limit, so its reply ends:

    UNSURVEYED chainage=25..100 offset=0..100
    LAYER sand add=0 remove=0 running_add=7685 running_remove=423
    LAYER topping add=0 remove=0 running_add=6800 running_remove=0
    TOTAL add=0 remove=0 running_add=14485 running_remove=423 running_unsurveyed=7500
    OK

If the design changes along the shore, send a `REACH` for each length of it in place of `DESIGN`:

    LAYERS sand 0 topping
    GAP 50
    REACH bank 0 30 0,2 10,2
    REACH quay 30 100 0,4 20,4
    SECTION 10 0,-2 20,-2
    SECTION 50 0,-4 20,-4
    SUMMARY

The last line's reply is:

    VOLUME bank sand add=600 remove=0
    VOLUME bank topping add=400 remove=0
    SUBTOTAL bank add=1000 remove=0 unsurveyed=100
    VOLUME quay sand add=1200 remove=0
    VOLUME quay topping add=1600 remove=0
    SUBTOTAL quay add=2800 remove=0 unsurveyed=1000
    SITE add=3800 remove=0 unsurveyed=1100
    OK

To allow for fill that settles or washes away, send `ORDER 10`. It gives the same lines, each with 10% more than its `add` to order, and ends:

    SITE add=3800 remove=0 unsurveyed=1100 order=4180
    OK

## The protocol
A command is one line of words, ended by LF or CR LF. Numbers have up to three decimal places, and all but `ORDER`'s are in meters. A *chainage* is a distance along the shore, and an *offset* is a distance across it. Before the first section, send the plan, in any order: `LAYERS` and `GAP` once each, and either one `DESIGN` or one or more `REACH` lines.

| Command | Meaning |
|-|-|
| `DESIGN offset,height …` | The finished profile, which is the same all along the shore. Straight lines join the points. Offsets mustn't decrease, and two points at one offset make a vertical wall. |
| `REACH name from to offset,height …` | The design between two chainages. Each reach has its own name, and begins at or after the end of the one before. Shore outside every reach is neither measured nor unsurveyed. |
| `LAYERS name [height name] …` | The layers from the bottom up, with the height at which each gives way to the next. |
| `GAP limit` | The widest gap to measure across, between two sections or two points of a section. |
| `SECTION chainage offset,height …` | The measured ground, written like the design. Chainages must increase. |
| `SUMMARY` | The figures so far, by reach. It changes nothing, and may be sent whenever a section could be. |
| `ORDER percent` | The summary, with how much fill to order. The percentage is from 0 to 100, has no `%` sign, and isn't remembered. |
| `END` | Closes the connection. |

Every reply ends with `OK`, or is the one line `ERR code advice`. A refused line changes nothing but the `REFUSED` count below, and you may carry on, except after `unknown_command`, `line_too_long`, `unfinished_line`, `timed_out`, `busy` or `shutting_down`, which close the connection. A shutdown may also cut a section's reply short between two reaches, and then its `ERR` comes in place of the rest. Before its `OK`, a section's reply has these lines:

| Line | Meaning |
|-|-|
| `CROSSING` | Each offset at which the ground passes through the design. |
| `AREA` | Each layer's square meters in this section, over the surveyed part of the design. |
| `UNSURVEYED` | Each patch since the section before for which no volume is claimed, by chainage and then offset. Patches aren't joined across reaches. The first section lists every reach's part before it. |
| `LAYER` | Each layer's whole cubic meters, since the section before and since the first. |
| `TOTAL` | The sums of the `LAYER` lines, and the square meters of seabed left unsurveyed so far. |

`CROSSING` and `AREA` use the reach that holds the section's chainage, ends included, or the later one where two meet. A section outside every reach has no crossings and zero areas, but is still a neighbor.

Ground outside the design's offsets is ignored. A design that stops above the seabed is measured as if it ended in a wall, so draw a slope all the way down.

The *stretch* between two sections has a *part* in each reach that it overlaps. A part's volume is the average of both sections' areas against that reach's design, times the part's length. Only the offsets that both sections cover count, so next to a short section or a hole, those areas are smaller than the `AREA` lines. The gap limit is on the whole stretch, however short its parts.

A summary has these lines before its `OK`. With `DESIGN`, it has one reach named `design`, from the first section to the last.

| Line | Meaning |
|-|-|
| `VOLUME` | For each reach and layer, the layer's volume in this and all earlier reaches, rounded, less that in the earlier ones alone, rounded. |
| `SUBTOTAL` | The sums of a reach's `VOLUME` lines, and its square meters that aren't yet measured, including those beyond the last section. |
| `SITE` | The sums of the `SUBTOTAL` lines. |
| `REFUSED` | Written `REFUSED lines=N`, and left out if N is 0. N is how many `DESIGN`, `REACH`, `LAYERS`, `GAP` and `SECTION` lines on this connection have got an `ERR`, whatever its code. |

If there's a `REFUSED` line, the figures may be far out, even with `unsurveyed=0`, so look at the earlier replies. The server can't tell whether a later line corrects an earlier one, so the count never falls. A refused `SUMMARY`, `ORDER` or `END` isn't counted.

`ORDER` gives the same lines, and ends all but `REFUSED` with `order`, which is its `add` with the percentage on top, in whole cubic meters. The site's is rounded up. The others are rounded up or down, so that they add up exactly to their `SUBTOTAL` and to `SITE`. But one layer's orders, added up over the reaches, may be over or under by nearly a cubic meter for each reach.

A profile may have 20,000 points, a line 512 KiB, and a plan 32 layers and 200 reaches, with 20,000 points among them. Heights may be within ±1,000 m, offsets ±100 km and chainages ±10,000 km. You may send 16 MiB ahead of the replies that you've read. Once you have your place, you may be silent for an hour, and a line may take an hour to arrive, from its first byte. If replies wait unread for an hour, the connection may be reset with no `ERR`, even while you're sending. Both sections are measured again for each reach between them, so the largest two take about a minute over 200 reaches.

## What's proved
The proofs begin once a line's words and numbers have been read and found valid. They end with the figures for its reply. What they say of refused lines holds for invalid ones too, and their count is proved as far as the reply's text. They don't rule out an internal error, such as an overflow, which would end that one connection.

**Gaps and holes**
- Each reach's part of a stretch is accounted for once, in order, before the totals are given. Shore outside the reaches never is. The first section accounts for all that the reaches have before it, or for nothing with `DESIGN`.
- Before the first section, or between two that are further apart than the limit, no volume is claimed and the running volumes don't change.
- In those two cases, the design's whole width is reported as unsurveyed. Otherwise, an offset is unsurveyed exactly when either section stops short of it or has a *hole* there, which is two neighboring points further apart than the limit.
- Every other offset of the design is measured, and none is both measured and unsurveyed. So no volume comes from a hole.
- `running_unsurveyed` starts at 0, and is the area of the patches reported so far, rounded up.

**Volumes**
- A layer's volume to add starts at 0. Each part adds its length times the average of the layer's areas to add in the two sections. Those areas are against that reach's design, over the measured offsets.
- The volume to remove grows in the same way, by the areas to remove. Neither volume ever falls.
- A layer's running volume is within half a cubic meter of the unrounded sum of its parts, and grows by exactly what's reported for the stretch.
- Each total is the sum of its layers. The layers cover every height, without overlapping.

**Summaries**
- For each layer, the reaches' whole cubic meters add up exactly to its running volume, to add and to remove alike, and none is negative. A part changes only its own reach's figures.
- A reach's `unsurveyed` is the area of the patches reported in it, plus all of it that's beyond the last section, rounded up.
- `SUBTOTAL` is the sum of its `VOLUME` lines, and `SITE` of the `SUBTOTAL` lines.

**Orders**
- Every `order` is less than a cubic meter from its line's `add` with the percentage on top, and the site's is never under that. So an order is at least its `add` and at most twice that. It has nothing in it for unsurveyed seabed, so the site's may be short of what the whole job needs.
- A reach's order is the sum of its layers' orders, and the site's is the sum of the reaches'.
- `ORDER` starts from the same figures as `SUMMARY`. Writing them out unchanged, with each order on the right line, is only tested.

**Areas**
- A section's `AREA` lines are measured against the last reach that holds its chainage. If none does, they're zero, and it has no crossings.
- A section is measured in vertical *strips*, in which ground and design are both straight. The strips cover each measured offset once, and no others. Their heights are those of the profiles that were sent, rounded down to a nanometer. A layer's area, for a volume or for an `AREA` line, is the sum over the strips.
- In a strip, a layer's area to add is the part of it that's above the ground and below the design, and its area to remove is the part that's the other way around. That holds where the two cross, so neither cancels the other. Each is right to within a nanometer times the strip's width, plus half a nanometer times what the two lines rise or fall in it.
- Nothing at all is removed in a strip whose ground stays under the design, or added in one whose ground stays over it.

**Commands**
- `DESIGN`, `LAYERS` and `GAP` are accepted once each, though `DESIGN` is refused after a `REACH`.
- A reach is accepted exactly when there's no `DESIGN` or section yet, it begins at or after the others' ends, its name is new, and it's within the limits on reaches and points.
- Whatever is accepted into the plan stays as it was sent.
- Once the plan is complete, a summary or an order is always given, and a section is accepted exactly when it's further along than the last.
- A refused line, a summary or an order leaves the plan and the survey as they were.
- The count of refused lines starts at 0. It grows by one for each line of the plan or section that gets an `ERR` and leaves the connection open, and for no other line. Once it's over 0, every summary and order ends with it. Telling which command a refused line was meant for is only tested, and so is leaving `REFUSED` out at 0.

## What's only tested
- Reading a line's words and numbers, including a percentage, and which `ERR` code a refused line gets.
- Writing the figures into a reply, and the constants that turn exact areas and volumes into square and cubic meters.
- The crossings.
- That splitting a reach in two changes no `LAYER` or `TOTAL` line, and that a `VOLUME` figure is the difference of the two rounded sums. Only what each single part adds is proved.
- Sending the whole of a section's reply, which goes out one reach at a time. Each command checks, as it runs, that the reply before it is complete.
- The limit in NOTES.md on a whole section's rounding error. Its two parts, a strip's heights and a strip's area, are proved separately.
- Connections, timeouts, memory and shutdown, handing a session to a helper thread and back, that clients don't affect each other, and the largest inputs.

Random surveys compare every line of every reply with an independent model, in src/model.tests. They have a `DESIGN` or up to 12 reaches, with summaries, orders and refused lines mixed in, on sites from millimeters wide to nearly the protocol's limits, and some run three at a time through the whole server. Each has eight sections of up to 60 points, so longer and denser surveys have hand-picked cases alone.

The memory that a client needs was measured. `test/memory.py` fills the smallest servers that take one to four clients, and each client sends 16 MiB of the heaviest lines.

`slow/late_reader.py` takes seven minutes and `slow/longest_stretch.py` takes one, so `stet test --scripts` doesn't run them.
