# Fill Between Cross Sections

A TCP server that compares streamed seabed profiles with a reclamation design, and returns running volumes of sand to add and material to remove.

## Running it

    stet build
    tmp/main --listen 127.0.0.1:9000

Each connection is one survey. Nothing is saved, so if a connection drops, send the survey again. There's no sign-in or encryption.

The server takes one connection for each 48 MiB of memory, or about 21 for each GiB, and tells any more that it's `busy`. That's the machine's or the container's memory, unless you set a limit such as `STET_MEMORY=2G`.

This sends a survey from bash:

```bash
exec 3<>/dev/tcp/127.0.0.1/9000
cat >&3 <<SURVEY
DESIGN 0,4 60,4 100,-6
LAYERS sand 0 topping
GAP 50
SECTION 0 0,-2 50,-4 100,-4
SECTION 25 0,-3 50,-5 100,-2
SECTION 100 0,-3 50,-5 100,-7
END
SURVEY
cat <&3
```

The second section is 25 m from the first, and its reply is:

    CROSSING offset=87.097
    AREA sand add=328.806 remove=25.806
    AREA topping add=272 remove=0
    LAYER sand add=7685 remove=423 running_add=7685 running_remove=423
    LAYER topping add=6800 remove=0 running_add=6800 running_remove=0
    TOTAL add=14485 remove=423 running_add=14485 running_remove=423 running_unsurveyed=0
    OK

The third is 75 m further on, which is over the limit, so its reply ends:

    UNSURVEYED chainage=25..100 offset=0..100
    LAYER sand add=0 remove=0 running_add=7685 running_remove=423
    LAYER topping add=0 remove=0 running_add=6800 running_remove=0
    TOTAL add=0 remove=0 running_add=14485 running_remove=423 running_unsurveyed=7500
    OK

## The protocol
A command is one line of words, ended by LF or CR LF. Numbers are in meters, with up to three decimal places. A *chainage* is a distance along the shore, and an *offset* is a distance across it. Send the first three commands once each, in any order, before any section.

| Command | Meaning |
|-|-|
| `DESIGN offset,height …` | The finished profile, which is the same all along the shore. Straight lines join the points. Offsets mustn't decrease, and two points at one offset make a vertical wall. |
| `LAYERS name [height name] …` | The layers from the bottom up, with the height at which each gives way to the next. |
| `GAP limit` | The widest gap to measure across, between two sections or two points of a section. |
| `SECTION chainage offset,height …` | The measured ground, written like the design. Chainages must increase. |
| `END` | Closes the connection. |

Every reply ends with `OK`, or is the one line `ERR code advice`. A refused line changes nothing, and you may carry on, except after `unknown_command`, `line_too_long`, `unfinished_line`, `timed_out`, `busy` or `shutting_down`, which close the connection. Before its `OK`, a section's reply has these lines:

| Line | Meaning |
|-|-|
| `CROSSING` | Each offset at which the ground passes through the design. |
| `AREA` | Each layer's square meters in this section, over the surveyed part of the design. |
| `UNSURVEYED` | Each patch since the section before for which no volume is claimed. |
| `LAYER` | Each layer's whole cubic meters, since the section before and since the first. |
| `TOTAL` | The sums of the `LAYER` lines, and the square meters of seabed left unsurveyed so far. |

A volume is the average of two neighboring sections' areas times the distance between them. Only the offsets that both sections cover count, so next to a short section or a hole, those areas are smaller than the `AREA` lines.

A profile may have 20,000 points, a line 512 KiB, and a plan 32 layers. Heights may be within ±1,000 m, offsets ±100 km and chainages ±10,000 km. You may send 16 MiB ahead of the replies that you've read. A connection may be silent for an hour, and a line may take a minute to arrive. If replies wait unread for an hour, the connection may be reset with no `ERR`, even while you're sending.

## What's proved
The proofs begin with a command that has been parsed, and end with the figures for its reply. They cover the calls that return, and don't rule out a panic.

**Gaps and holes**
- Between two sections that are further apart than the limit, no volume is claimed and the running volumes don't change.
- Between neighboring sections, exactly these offsets of the design are reported as unsurveyed: all of them if the sections are too far apart, and otherwise those that either section lacks close enough points around.
- Every other offset of the design is measured, and none is both. So no volume comes from a hole within a section.
- `running_unsurveyed` starts at 0, and is the area of the patches reported so far, rounded up.

**Volumes**
- A layer's volume to add starts at 0, and each stretch adds the average of that layer's areas to add in the two sections, over the measured offsets, times the distance between them. The volume to remove grows in the same way by the areas to remove. Neither ever falls.
- A layer's running volume is within half a cubic meter of that unrounded sum, and grows by exactly what's reported for the stretch.
- Each total is the sum of its layers. The layers cover every height, without overlapping.

**Areas**
- A section is cut into strips that have each measured offset once, and no others. At its edges, a strip has the heights of the ground and the design that were sent, rounded down to a nanometer. A layer's areas, for a volume or for an `AREA` line, add up those of the strips.
- In a strip, a layer's area to add is the part of it that's above the ground and below the design, and its area to remove is the part that's the other way around. That holds where the two cross, so neither cancels the other. Each is right to within a nanometer times the strip's width, plus half a nanometer times what the two lines rise or fall in it.
- Nothing at all is removed in a strip whose ground stays under the design, or added in one whose ground stays over it.

**Commands**
- Each part of the plan is accepted once, and stays as it was sent. After all three, a section is accepted exactly when it's further along than the last.
- A refused line leaves the plan and the survey as they were.

## What's only tested
- Parsing a line, writing the figures into a reply, and the constants that turn exact areas and volumes into square and cubic meters.
- The crossings.
- The limit in NOTES.md on a whole section's rounding error. Its two parts, a strip's heights and a strip's area, are proved separately.
- Connections, timeouts, memory and shutdown, handing a session to a helper thread and back, that clients don't affect each other, and the largest inputs.

Random surveys compare every line of every reply with an independent model, in src/model.tests. They have refused lines mixed in, on sites from millimeters wide to nearly the protocol's limits, and some run three at a time through the whole server. Each has eight sections of up to 60 points, so longer and denser surveys have hand-picked cases alone.

`slow/late_reader.py` takes seven minutes, so `stet test --scripts` doesn't run it.

Overflow and indexes are checked at run time, and a failure would end only its own connection.
