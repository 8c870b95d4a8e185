# Cooler Gauge Interpreter

This is a UDP server that does a refrigeration mechanic's table work. Your gauges send it pressures,
pipe temperatures, an altitude and a refrigerant's name. It replies with the superheat and subcooling,
how far gauge error could move each, the faults that the evidence supports, and what to measure next.
It works from your **handbook**, which is a folder of charts, instrument accuracies and fault rules.

## Run it
Build the server, and start it with the sample handbook:

    stet build
    tmp/main --listen :4040 --handbook handbook

From another bash shell, play a gauge:

    exec 3<>/dev/udp/127.0.0.1/4040
    echo '{"id":1,"refrigerant":"R-407C","altitude_ft":5000,"suction_psig":30.4,"suction_line_f":45,"liquid_psig":196.6,"liquid_line_f":89}' >&3
    head -n 1 <&3

The reply is one line, which is wrapped here:

    {"status":"ok","id":1,"chart":"R-407C","atmosphere_psia":12.228,
     "dew_point_f":{"status":"known","value":10.03,"low":7.99,"high":11.83},
     "bubble_point_f":{"status":"known","value":90.01,"low":88.76,"high":91.17},
     "superheat_f":{"status":"known","value":34.97,"low":32.17,"high":38.01},
     "subcooling_f":{"status":"known","value":1.01,"low":-1.24,"high":3.17},
     "condenser_split_f":{"status":"not_measured"},
     "evaporator_split_f":{"status":"not_measured"},
     "drier_drop_f":{"status":"not_measured"},
     "faults":[{"name":"low charge","advice":"Find the leak before adding refrigerant."}],
     "undecided":["dirty condenser"],
     "next":{"action":"measure","measurement":"ambient_f","bears_on":["dirty condenser"]}}

Superheat is high and subcooling is low, even allowing for gauge error, so the system has a low charge.
A dirty condenser can't be ruled out until you measure the air that goes into it.

## What the words mean
A request is one **reading**, or a **run** of **samples** that were taken over several minutes. A single
reading is judged as a run of one sample.

- A sample is **stopped** if both pressures were measured and differ by `stopped_psi` or less, as they
  do when the compressor is off. That's 15 psi unless your handbook says otherwise. It holds whether
  they're on their charts or not, unless both are below them, which means an empty system or
  unconnected gauges.
- Any other sample is **settling** if it comes less than `settle_s` before or after a stopped one.
  That's 300 seconds unless your handbook says otherwise.
- The rest are **counted**, and only those are judged.
- A sample is **impossible** if its superheat, its subcooling or the split between either coil and its
  air is below −15 °F whatever the gauge error. That can come of the wrong refrigerant's name, swapped
  hoses or a wrong air temperature.
- A fault has **signs**, such as a high superheat. A sample **supports** the fault if all of its signs
  hold whatever the gauge error, and **rules it out** if one of them fails whatever the gauge error.
  Otherwise the fault is **undecided**.
- An **abnormal number**, such as "high subcooling", is a quantity that's outside its normal range. It's
  listed as a fault of its own if none of your handbook's faults is supported.
- An **all-clear** is a reply with no fault and no next step.

## Before you trust a reply
**The sample handbook's charts haven't been checked against a manufacturer's. Put in your own before a
real job.** A reply is true only if your instruments and charts are as good as the handbook's
accuracy.json says.

Some wrong inputs go unnoticed:
- A mistyped chart figure can load if its column still rises, and can give a false fault. Swapped dew
  and bubble columns are found only where they overlap.
- A similar refrigerant's name can give a false fault, and so can swapped hoses if they don't make the
  reading impossible.
- A pressure beyond its chart supports no fault and rules none out, but it doesn't make the reading
  impossible, or hold back the other side's faults. So a wrong name that puts one pressure there can
  give a false fault, though the reply also asks you to recheck a pressure.
- An air probe that's wrong so as to widen its split is believed. One that's set to °C can give you a
  "dirty condenser".

Some stops aren't seen, and can give a false fault:
- A system that pumps down, or holds its pressures apart while it's off, doesn't look stopped.
- Nor does one that stops during a run in which a pressure was taken only once, or not at all.
- A stop isn't seen if the run ends before the pressures meet.
- A start before the first sample isn't known, so wait `settle_s` after one before you begin.

A reply may also say less than you need:
- A system that cycles quickly may have no sample counted.
- An abnormal number that's too close to call isn't named, even as undecided.
- An all-clear takes the gauges at their word. Gauge error may still reach outside a normal range, and
  a run may still be unsteady.
- When a reply asks you to `refine` a measurement, it names the less certain one, which may not settle
  the call. At a chart's end, it takes a longer chart instead. A better instrument counts only once it's
  in accuracy.json and the server has been restarted.

The network has two limits:
- A request gets no reply if it's over 8,192 bytes. Sixty samples of all seven measurements won't usually
  fit, so send fewer, or move those that hold still outside the list.
- Only loopback, private and reserved addresses are answered, apart from Teredo's (2001::/32). That
  includes the local NAT64 range (64:ff9b:1::/48), and on some networks it leads to the internet.

## Requests
A request is one JSON object in one datagram. It needs `refrigerant` and `altitude_ft`, and may have
a whole number `id`, which the reply repeats. The server remembers nothing, so send every measurement
that you have so far, and send again if no reply comes. `--listen :4040` listens on IPv4, and
`--listen [::]:4040` on IPv6 as well.

| Measurement | Where it's taken |
|-|-|
| `suction_psig`, `suction_line_f` | The vapor leaving the evaporator |
| `liquid_psig`, `liquid_line_f` | The liquid, ahead of the drier |
| `drier_outlet_f` | The liquid line, after the drier |
| `ambient_f`, `box_f` | The air going into the condenser, and into the evaporator |

Pressures are rounded to three decimal places, and temperatures and the altitude to two. That's to the
nearest, going by the digits as they were sent, and an exact half goes away from zero. The rounded
number is the reading. A request that can't be used gets `"status":"error"`, with a `message` and a
`code` of `bad_request` or `unknown_refrigerant`.

A run has `samples`, a list of 1 to 60. Each has `at_s`, which is whole seconds from 0 to 86,400 and is
later than the one before. They all have the same measurements. One that you took only once goes outside
the list, holds for every sample, and can't be inside too.

## Replies
### Numbers
| Quantity | What it is |
|-|-|
| `superheat_f` | Suction line − dew point at the suction pressure |
| `subcooling_f` | Bubble point at the liquid pressure − liquid line |
| `condenser_split_f` | Bubble point − ambient |
| `evaporator_split_f` | Box − dew point |
| `drier_drop_f` | Liquid line − drier outlet |

Each is `known`, `not_measured` or `off_chart`. `low` and `high` are the worst cases, with every
error added up. A bound is left out if it would need a pressure beyond the chart. A number is impossible only
if it has a `high` that's below −15.

A run's numbers cover its counted samples, or its last sample if none counts. `value` is their mean,
with an exact half going away from zero, `low` is their least and `high` is their greatest. A bound is
missing if any sample's is, and a number is `off_chart` if any sample's is.

### Faults
| A fault is listed in | If |
|-|-|
| `faults` | Every counted sample supports it. |
| `at_times` | Only some of them do, and its `samples` says how many. |
| `undecided` | None supports it, and not all of them rule it out. |

If no sample counts, or a counted one is impossible, the reply **decides nothing**. It still has its
numbers, but it has no fault, and all of your handbook's are `undecided`.

If none of your handbook's faults is in `faults` or `at_times`, abnormal numbers go in those lists in the
same way, even while some of yours are `undecided`:

    "faults":[{"name":"high subcooling","advice":"Outside its normal range. No cause found."}]

The name is `low` or `high`, and then `superheat`, `subcooling`, `condenser split`, `evaporator split`
or `drier drop`. They come in that order, with low before high, and the advice is always the same. They
follow the normal ranges in rules.json, and aren't written there. If one of your own faults has the same
name and is `undecided`, the name is listed only there.

### The next step
`next` has an `action`, a `measurement`, and the undecided faults that it `bears_on`. It's the first of
these that applies:

1. If no sample counts, it's a `wait` on `suction_psig`.
2. If a counted sample is impossible, it's a `recheck` for the first such sample. That's of
   `suction_psig` if the superheat or the evaporator split is impossible, and otherwise of
   `liquid_psig`. Check `box_f` or `ambient_f` too.
3. If a counted sample has a pressure beyond its chart, or a superheat or subcooling that's negative
   beyond gauge error, it's a `recheck` of that pressure. Check the refrigerant's name too.
4. If an undecided fault needs a measurement that you haven't taken, it's a `measure`.
5. If an undecided fault is too close to call, it's a `refine`, so use a more accurate instrument.
6. If the reply has a fault, even one `at_times`, there's no `next`.
7. If a measurement is missing, it's a `measure` of the first among `suction_psig`, `suction_line_f`,
   `liquid_psig`, `liquid_line_f`, `ambient_f`, `box_f` and `drier_outlet_f`.
8. If a counted sample has a `value` outside its normal range, it's a `refine` for the first such
   quantity in the first such sample.

Steps 1 and 2 bear on every fault, and 7 and 8 on none. Steps 3 to 5 name the measurement that the most
undecided faults are waiting for, in the samples that leave them undecided. If none of the eight
applies, the reply is an all-clear.

### A run's reply
This run is of a hunting valve. Send it from the same shell as before:

    cat >&3 <<'END'
    {"id":2,"refrigerant":"R-404A","altitude_ft":0,"suction_psig":62,"liquid_psig":236.8,
     "liquid_line_f":91,"ambient_f":78,"box_f":37,"drier_outlet_f":90.5,
     "samples":[{"at_s":0,"suction_line_f":27},{"at_s":60,"suction_line_f":35},
                {"at_s":120,"suction_line_f":50},{"at_s":180,"suction_line_f":51}]}
    END
    head -n 1 <&3

Its reply is also wrapped here:

    {"status":"ok","id":2,"chart":"R-404A","atmosphere_psia":14.696,
     "stopped":0,"settling":0,"counted":4,
     "dew_point_f":{"status":"known","value":24.79,"low":23.39,"high":26.19},
     "bubble_point_f":{"status":"known","value":100.00,"low":98.86,"high":101.07},
     "superheat_f":{"status":"known","value":15.96,"low":-0.19,"high":28.61},
     "subcooling_f":{"status":"known","value":9.00,"low":6.86,"high":11.07},
     "condenser_split_f":{"status":"known","value":22.00,"low":19.86,"high":24.07},
     "evaporator_split_f":{"status":"known","value":12.21,"low":9.81,"high":14.61},
     "drier_drop_f":{"status":"known","value":0.50,"low":-1.50,"high":2.50},
     "unsteady":["superheat_f"],
     "faults":[],
     "at_times":[
       {"name":"expansion valve underfeeding",
        "advice":"Check the valve's inlet screen and power head.","samples":2},
       {"name":"expansion valve overfeeding",
        "advice":"Check that the sensing bulb is tight and insulated.","samples":1}],
     "undecided":[]}

Only a run's reply has the three counts, `unsteady` and `at_times`. A quantity is `unsteady` if one
counted sample's `low` is more than `steady_f` above another's `high`. Nothing is unsteady in a reply that
decides nothing.

## Your handbook
The server reads the folder once, as it starts, and exits with 2 and the reason if a file is wrong. A
number with extra places is refused here, and never rounded.

- **charts/NAME.csv** has the columns `temp_f`, `bubble_psig` and `dew_psig`, for sea level. For a
  pure refrigerant, repeat the pressure. Leave a cell blank where your chart has no figure. Write a
  vacuum as negative psig: 1 inHg is −0.491.
- **accuracy.json** has the most that each instrument can be off by. Its figures include the
  rounding of a request, which is up to 0.0005 psi or 0.005 °F. `atmosphere_psi` allows for the
  weather and a wrong altitude. `chart_f` allows for drawing straight lines between a chart's points.
  `chart_step_f` is the widest step between neighboring points that `chart_f` covers. It has to be
  above 0, and is 10 if it's left out. A chart with a wider step in either column is refused, so fill
  in its gap, or raise both figures. Blank cells beyond a column's first or last point are no gap.
- **rules.json** has each quantity's normal range, and up to 100 faults. A fault's `when` asks for
  quantities to be `low`, `normal`, `high`, `low_or_normal` or `normal_or_high`, and at least one has
  to be `low` or `high`. Its name can have 60 bytes, and its advice 200. No two faults can have the
  same name, so number them if one fault has two sets of signs. It may also have `stopped_psi` (15
  if it's left out), `settle_s` (whole seconds, 300) and `steady_f` (5), and none can be negative.

## What's proved
These hold for any handbook that loads, and any datagram. What they say of the real system holds only
if the instruments, the air's pressure and the chart are within accuracy.json. A fault is **certain** in
a sample if every system that could have given that sample has it.

Of the charts (src/handbook.stet, src/chart.stet, src/curve.stet and src/guarantees.stet):
- **The right chart is used.** It's the one with the refrigerant's name, and no two charts share a name.
- **The right table is used.** Vapor is looked up in exactly the points of the dew column, and liquid in
  those of the bubble column. A chart doesn't load if it lists a dew point that's colder than a bubble
  point at the same pressure or less.
- **Nothing is extrapolated.** Once a pressure is corrected for altitude, it has an answer if it's within
  its table, and is otherwise `off_chart`. A listed point comes back exactly, and one between rows is on
  the straight line, to the nearest 0.01 °F.
- **Nothing is read across a gap.** Every temperature that's looked up lies between listed points that
  are at most `chart_step_f` apart.

Of every reply, to a reading or a run (src/reply_guarantees.stet and src/worst_cases.stet):
- **The right samples count.** They're exactly those that are neither stopped nor settling, and the
  numbers are their mean, least and greatest.
- **The bounds are true.** Each counted sample's true quantities are within them.
- **A sample's bounds are no wider than they need to be.** Gauge error can reach each bound of the five
  quantities, and one is left out only where the chart sets no limit.
- **A fault is never due to gauge error.** One in `faults` is certain in every counted sample, and one in
  `at_times` in at least one. So there's none if every counted sample could be wholly normal.
- **No handbook fault is dropped.** One that a counted sample could have is listed, if only as undecided.
- **A certain handbook fault is reported.** It's in `faults` if it's certain in every counted sample, and
  there or in `at_times` if it's certain in any. That doesn't hold if it needs a pressure that's
  `off_chart` in that sample, or if a counted sample is impossible.
- **Abnormal numbers are named only when no handbook fault is reported.** A certain one is then reported
  on the same terms, unless an undecided fault has its name. Each is low or high as its name says, and
  only the handbook's faults are ever `undecided`.
- **No fault's name is listed twice.**
- **Nothing is decided if no sample counts, or if a counted one is impossible.** `next` is then step 1
  or 2 above.
- **A sample decides no fault if heat would have to flow the wrong way.** That's when the evaporator is
  certainly over 15 °F warmer than its box, or the condenser that much colder than its air. It isn't
  seen if the coil's pressure is `off_chart`.
- **Pressures within `stopped_psi` support no fault and rule none out,** even if both are below their
  charts. The drier drop is then still judged, since it needs neither.
- **An all-clear is earned.** All five quantities are known, and each one's `value` is in its normal
  range in every counted sample.
- **There's a next step whenever a fault is undecided,** and it bears only on undecided faults. It's a
  `wait` exactly when no sample counts, and a `measure` exactly when its measurement is missing. It's a
  `recheck` if a counted sample's pressure is beyond its chart. A `measure` or a `refine` bears on
  nothing only if the reply would otherwise be an all-clear that wasn't earned.

Of the server (src/protocol.stet and src/main.stet):
- **A valid request always has a reply,** which is a report, or `unknown_refrigerant` if there's no such
  chart. Nothing else gets a report.
- **Nothing is sent to a public, multicast or Teredo address.** Handling a datagram sends at most one
  reply, to its sender, and a local sender's reply is always handed to the socket.
- **No datagram makes the arithmetic overflow,** or makes working out its reply panic, apart from in the
  altitude formula.

The proofs start from a chart's rows and the rules as those were read, and from what the JSON library
makes of a datagram once it's been rounded. They end at the reply's text, as that library reads it back.
They take the air's pressure from the altitude formula, and each address's kind from Stet's library.

## What's only tested
- The altitude formula, against the published standard atmosphere.
- Finding and reading the handbook's files, refusing bad ones, and matching each name in rules.json to
  its quantity.
- Rounding a request's extra places, and that it then gets the reply of its rounded form. A reading
  that needs no rounding is proved to be taken as it was sent.
- Filling in each sample with the measurements from outside its list, and refusing a bad run.
- Which quantities are `unsteady`, the order of `at_times`, and its numbers of `samples`.
- That a fault which the readings rule out is left out of `undecided`.
- The names and limits of the JSON fields, and whether a bad datagram gets an error or silence.
- That `next` is the most useful step. That covers which measurement it names, which of the undecided
  faults it bears on, and whether a margin that isn't impossible needs a `recheck`.
- The `value` of the two splits and the drier drop. It's proved only to be within its bounds.
- That each datagram is received unchanged and handled once, that the longest reply fits in one, and
  stopping.

The limits on a request's and a handbook's values are checked as they're read. That the altitude formula
gives 0 to 30 psi is checked on every call, and a failure would lose only one reply.

To check it all, run `stet prove --thorough`, and then `stet test --thorough --scripts`. AGENTS.md says
where things are in the code.
