# Cooler Gauge Interpreter

A UDP server that does a refrigeration mechanic's table work. Gauges send it pressures, pipe
temperatures, an altitude and a refrigerant's name. It replies with the superheat and subcooling,
how far gauge error could move each, the faults that the evidence supports, and what to measure next.
It can judge one reading, or a run of samples over several minutes.

    stet build
    tmp/main --listen :4040 --handbook handbook

From another bash shell, play a gauge:

    exec 3<>/dev/udp/127.0.0.1/4040
    echo '{"id":1,"refrigerant":"R-407C","altitude_ft":5000,"suction_psig":30.4,"suction_line_f":45,"liquid_psig":196.6,"liquid_line_f":89}' >&3
    head -n 1 <&3

The reply is one line, which is wrapped here:

    {"status":"ok","id":1,"chart":"R-407C","atmosphere_psia":12.228,
     "dew_point_f":{"status":"known","value":10.03,"low":7.99,"high":11.83},
     "bubble_point_f":{"status":"known","value":90.01,"low":88.76,"high":91.17},
     "superheat_f":{"status":"known","value":34.97,"low":32.17,"high":38.01},
     "subcooling_f":{"status":"known","value":1.01,"low":-1.24,"high":3.17},
     "condenser_split_f":{"status":"not_measured"},
     "evaporator_split_f":{"status":"not_measured"},
     "drier_drop_f":{"status":"not_measured"},
     "faults":[{"name":"low charge","advice":"Find the leak before adding refrigerant."}],
     "undecided":["dirty condenser"],
     "next":{"action":"measure","measurement":"ambient_f","bears_on":["dirty condenser"]}}

## Requests
A request is one JSON object in one datagram. It needs `refrigerant` and `altitude_ft`, and may have
a whole number `id`, which the reply repeats. The server remembers nothing, so send every measurement
that you have so far, and send again if no reply comes. Only loopback, private and reserved
addresses are answered, and not Teredo's (2001::/32), which are tunnels to the internet. `:4040`
listens on IPv4, and `[::]:4040` on IPv6 as well.

| Measurement | Where it's taken |
|-|-|
| `suction_psig`, `suction_line_f` | The vapor leaving the evaporator |
| `liquid_psig`, `liquid_line_f` | The liquid, ahead of the drier |
| `drier_outlet_f` | The liquid line, after the drier |
| `ambient_f`, `box_f` | The air going into the condenser, and into the evaporator |

Pressures are rounded to three decimal places, and temperatures and the altitude to two. That's to the
nearest, going by the digits as they were sent, and an exact half goes away from zero. The rounded
number is the reading. A request that can't be used gets `"status":"error"`, with a `message` and a
`code` of `bad_request` or `unknown_refrigerant`.

## Replies
| Quantity | What it is |
|-|-|
| `superheat_f` | Suction line − dew point at the suction pressure |
| `subcooling_f` | Bubble point at the liquid pressure − liquid line |
| `condenser_split_f` | Bubble point − ambient |
| `evaporator_split_f` | Box − dew point |
| `drier_drop_f` | Liquid line − drier outlet |

Each is `known`, `not_measured` or `off_chart`. `low` and `high` are the worst cases, with every
error added up. A bound is left out if it would need a pressure beyond the chart.

`faults` are those whose signs all hold from `low` to `high`. `undecided` ones are neither shown nor
ruled out. `next` is the measurement that the most undecided faults are waiting for, among those with
the first of these actions that applies.

1. `wait`: the system is stopped, or every sample is stopped or settling.
2. `recheck`: the pressure is beyond the chart, or its margin is negative beyond gauge error. Check
   the refrigerant's name too.
3. `measure`: it hasn't been taken.
4. `refine`: it's too close to call, so use a more accurate instrument. At a table's end, where a bound
   is left out, it takes a longer chart instead.

If none applies and the reply has a fault, even one `at_times`, `next` is left out. If it has no fault,
`next` is the first of these that applies, with an empty `bears_on`:

1. A `measure` of the first that's missing among `suction_psig`, `suction_line_f`, `liquid_psig`,
   `liquid_line_f`, `ambient_f`, `box_f` and `drier_outlet_f`.
2. A `refine` for the first quantity whose `value` is outside its normal range. In a run, that's in the
   first counted sample that has one.

So no fault and no `next` is an **all-clear**: every quantity is known, and its `value` is in its normal
range. Its bounds may still reach outside.

A reading is **impossible** if the `high` of its superheat, its subcooling or either split is below
−15 °F, as can happen with the wrong refrigerant's name, swapped hoses or a wrong air temperature.
Exactly −15 isn't impossible, and nor is a missing `high`. The numbers are still reported, but `faults`
is empty and every fault is `undecided`. `next` is then a `recheck`, which bears on them all. It's of
`suction_psig` if the superheat or the evaporator split is impossible, and otherwise of `liquid_psig`,
so check `box_f` or `ambient_f` too. **A similar refrigerant's name can still go unnoticed,** and give
a false fault. So can a wrong name that puts one pressure beyond its chart, though that gets a `recheck`.

A reading is **stopped** if both pressures were measured and differ by `stopped_psi` or less, on their
charts or not, and even if it's also impossible. Its numbers are reported and every fault is
`undecided`. `next` is then a `wait` on `suction_psig`, which bears on them all. It isn't stopped if
each pressure is off its chart at the low end. That's an empty system or unconnected gauges, so it
gets a `recheck`.

### Abnormal numbers
If none of your handbook's faults is shown, each quantity that's outside its normal range is listed as
a fault of its own, even while some of yours are `undecided`:

    "faults":[{"name":"high subcooling","advice":"Outside its normal range. No cause found."}]

The name is `low` or `high`, and then `superheat`, `subcooling`, `condenser split`, `evaporator split`
or `drier drop`. They come in that order, with low before high, and the advice is always the same. They
follow the normal ranges in rules.json, and aren't written there.

- As with any fault, it has to hold from `low` to `high`. They're never in `undecided` or `bears_on`,
  so **a number that's too close to call isn't named.** It gets a `refine` only as above.
- A quantity that's `not_measured` or `off_chart` in a reading adds nothing for that reading, and an
  impossible, stopped or settling reading adds nothing at all.
- A run gets them only if none of your faults is in `faults` or `at_times`. Each then goes in one of
  those, as any fault does.
- If one of your own faults has the same name and is `undecided`, the name is listed only there.

## Runs
A request may have `samples`, a list of 1 to 60. Each has `at_s`, whole seconds from 0 to 86,400 and
later than the one before, and they all have the same measurements. One that you took only once goes
outside the list, holds for every sample, and can't be inside too. This is a hunting valve, wrapped
as its reply is:

    {"id":2,"refrigerant":"R-404A","altitude_ft":0,"suction_psig":62,"liquid_psig":236.8,
     "liquid_line_f":91,"ambient_f":78,"box_f":37,"drier_outlet_f":90.5,
     "samples":[{"at_s":0,"suction_line_f":27},{"at_s":60,"suction_line_f":35},
                {"at_s":120,"suction_line_f":50},{"at_s":180,"suction_line_f":51}]}

    {"status":"ok","id":2,"chart":"R-404A","atmosphere_psia":14.696,
     "stopped":0,"settling":0,"counted":4,
     "dew_point_f":{"status":"known","value":24.79,"low":23.39,"high":26.19},
     "bubble_point_f":{"status":"known","value":100.00,"low":98.86,"high":101.07},
     "superheat_f":{"status":"known","value":15.96,"low":-0.19,"high":28.61},
     "subcooling_f":{"status":"known","value":9.00,"low":6.86,"high":11.07},
     "condenser_split_f":{"status":"known","value":22.00,"low":19.86,"high":24.07},
     "evaporator_split_f":{"status":"known","value":12.21,"low":9.81,"high":14.61},
     "drier_drop_f":{"status":"known","value":0.50,"low":-1.50,"high":2.50},
     "unsteady":["superheat_f"],
     "faults":[],
     "at_times":[
       {"name":"expansion valve underfeeding",
        "advice":"Check the valve's inlet screen and power head.","samples":2},
       {"name":"expansion valve overfeeding",
        "advice":"Check that the sensing bulb is tight and insulated.","samples":1}],
     "undecided":[]}

A sample that isn't `stopped` is `settling` if it comes less than `settle_s` before or after one that
is. The rest are `counted`, and each is judged as a single reading is. Only a run's reply has those
three counts, `unsteady` and `at_times`.

- **Numbers** cover the counted samples. `value` is their mean, with an exact half going away from
  zero, `low` is their least and `high` their greatest. A bound is missing if any sample's is, and a
  number is `off_chart` if any sample's is.
- **`unsteady`** names each quantity for which one counted sample's `low` is more than `steady_f` above
  another's `high`.
- **A fault** is in `faults` if every counted sample asserts it, and in `at_times` if only some do,
  with how many. It's left out if they all rule it out, and otherwise it's `undecided`.
- **`next`** is chosen as above. A measurement needs a `recheck` if it does in any counted sample, and
  an undecided fault waits for whatever it does in the samples that leave it undecided.
- **Nothing is decided, or unsteady,** if a counted sample is impossible, and `next` is then the first
  such sample's `recheck`. The same goes if no sample counts. Then the numbers are the last sample's,
  and `next` is `wait`.

The limits are these:
- **A system that pumps down, or holds its pressures apart while it's off, isn't seen as stopped,** and
  can get a false fault. So can one that stops during a run in which a pressure was taken only once,
  or not at all.
- **A stop isn't seen if the run ends before the pressures meet,** so its last samples can give a false
  fault.
- **A system that cycles quickly may have no sample counted,** since each has to be `settle_s` from
  every stop.
- **A start before the first sample isn't known,** so wait `settle_s` after one before you begin.
- A run is one datagram, and gets no reply if that's over 8,192 bytes. 60 samples of all seven
  measurements won't usually fit, so send fewer, or move those that hold still outside the list.

## Your handbook
**The folder handbook/ is only a sample. Its charts haven't been checked against a manufacturer's,
so put in your own before a real job.** The server reads the folder once, as it starts, and exits
with 2 and the reason if a file is wrong. A number with extra places is refused here, and never rounded.

- **charts/NAME.csv** has the columns `temp_f`, `bubble_psig` and `dew_psig`, for sea level. For a
  pure refrigerant, repeat the pressure. Leave a cell blank where your chart has no figure. Write a
  vacuum as negative psig: 1 inHg is −0.491.
- **accuracy.json** has the most that each instrument can be off by. Its figures include the
  rounding of a request, which is up to 0.0005 psi or 0.005 °F. `atmosphere_psi` allows for the
  weather and a wrong altitude. `chart_f` allows for drawing straight lines between a chart's points.
  `chart_step_f` is the widest step between neighboring points that `chart_f` covers. It has to be
  above 0, and is 10 if it's left out. A chart with a wider step in either column is refused, so fill
  in its gap, or raise both figures. Blank cells beyond a column's first or last point are no gap.
- **rules.json** has each quantity's normal range, and up to 100 faults. A fault's `when` asks for
  quantities to be `low`, `normal`, `high`, `low_or_normal` or `normal_or_high`, and at least one has
  to be `low` or `high`. Its name can have 60 bytes, and its advice 200. No two faults can have the
  same name, so number them if one fault has two sets of signs. It may also have `stopped_psi` (15
  if it's left out), `settle_s` (whole seconds, 300) and `steady_f` (5), and none can be negative.

## What's proved, and what's tested
### Proved
These hold for any handbook that loads, and any datagram. What they say of the real system holds only
if the instruments, the air's pressure and the chart are within accuracy.json. A fault is **certain**
if every system that could have given the readings has it.

Charts:
- **The right chart.** A reading is looked up in the chart that has its refrigerant's name, and no two
  charts share one. A valid reading always gets a report, or `unknown_refrigerant` if there's no such
  chart. Nothing else gets a report. (src/handbook.stet, src/protocol.stet)
- **The right table.** The dew table has exactly the points in the dew column, and the bubble table
  those in the bubble column. Vapor is looked up in the first, and liquid in the second. A chart
  doesn't load if it lists a dew point that's colder than a bubble point at the same pressure or less.
  That finds swapped columns only where they overlap. (src/chart.stet, src/guarantees.stet)
- **No extrapolation.** A table answers every pressure from its first point to its last, and any other
  is `off_chart`. A listed point comes back exactly, and one between rows is on the straight line, to
  the nearest 0.01 °F. That's of the pressure once it has been corrected for altitude.
  (src/curve.stet, src/guarantees.stet)
- **No reading across a gap.** Every temperature that's looked up lies between listed points that are
  at most `chart_step_f` apart. (src/handbook.stet, src/guarantees.stet)

A single reading:
- **The reply is true.** Each true quantity is within its bounds, and a fault in `faults` is certain. A
  handbook fault that the system really has is listed, if only as undecided. A system that could be
  wholly normal gets no fault. No name is listed twice. (src/reply_guarantees.stet, src/guarantees.stet)
- **The bounds are no wider than they need to be.** Gauge error can reach each bound of the five
  quantities, and a bound is left out only where the chart sets no limit. (src/worst_cases.stet)
- **A certain handbook fault is in `faults`,** unless the reading is impossible or stopped, or the fault
  needs a pressure that's `off_chart`. (src/worst_cases.stet, src/reply_guarantees.stet)
- **An impossible or stopped reading decides nothing.** It gets no fault, and all of the handbook's are
  undecided. `next` is a `wait` if it's stopped, and otherwise a `recheck` of the impossible number's
  pressure. (src/reply_guarantees.stet)
- **Nothing is decided if heat would have to flow the wrong way:** if the evaporator is certainly over
  15 °F warmer than its box, or the condenser that much colder than its air. That isn't seen if the
  coil's pressure is `off_chart`. (src/worst_cases.stet)

A run (src/run_guarantees.stet):
- **The right samples count:** exactly those that are neither stopped nor settling.
- **The reply is true of them.** Its numbers are their mean, least and greatest, and each one's true
  quantities are within its bounds. A fault in `faults` is certain in all of them, and one in `at_times`
  in at least one. A handbook fault that any of them could have is listed, and no name is listed twice.
- **A handbook fault that's certain in a counted sample is in `faults` or `at_times`,** unless it needs
  a pressure that's `off_chart` there, or any counted sample is impossible.
- **Nothing is decided if no sample counts, or if a counted one is impossible.** `next` is then a
  `wait`, or the first impossible sample's `recheck`.

A reading or a run:
- **Pressures that have met support no fault, and rule none out,** whatever the charts cover. Those are
  any two that are within `stopped_psi`. If both are below their charts, the drier drop is still judged,
  since it needs neither. (src/reply_guarantees.stet)
- **An abnormal number is named only if no handbook fault is shown,** and is never in `undecided` or
  `bears_on`. One that's named really is low or high, as its name says. (src/abnormal_guarantees.stet,
  src/protocol.stet, src/next_step.stet)
- **If no handbook fault is shown, a certain abnormal number is named.** It has the same exceptions as a
  handbook fault, and is also left out if an undecided fault has its name.
  (src/abnormal_guarantees.stet)
- **There's no fault of either kind if every counted sample could be wholly normal.**
  (src/abnormal_guarantees.stet)
- **An all-clear is earned.** If there's no fault and no `next`, all five quantities are known, and each
  one's `value` is in its normal range in every counted sample. A `measure` or a `refine` bears on
  nothing only if that isn't so, and no fault is shown or undecided. (src/abnormal_guarantees.stet,
  src/next_step.stet)
- **There's a next step whenever a fault is undecided,** and it bears only on undecided faults. It's a
  `wait` exactly when the reading is stopped or no sample counts, and a `measure` exactly when its
  measurement is missing. Unless it's a `wait`, it's a `recheck` if a pressure is beyond its chart
  (in a run, a counted sample's). That it's the most useful step is only tested. (src/next_step.stet)

The server:
- **Nothing is sent to a public, multicast or Teredo address.** Handling a datagram sends at most one
  reply, to its sender, and a local sender's reply is always handed to the socket. (src/main.stet)
- **No datagram makes the arithmetic overflow,** or makes working out its reply panic, apart from in the
  altitude formula. (src/protocol.stet)

### Where the proofs stop
They start from a chart's rows and the rules as those were read, and from what the JSON library makes
of a datagram once it's been rounded. They end at the reply's text, as that library reads it back. They
take the air's pressure from the altitude formula, and each address's kind from Stet's library. Nothing
can show that your charts, accuracy.json or the refrigerant's name are right.

"Stopped", "settling" and "impossible" mean only what they're defined as above. **A system that's off,
or has its hoses swapped, can still get a fault** if its readings don't meet those definitions.

Only tested:
- The altitude formula, against the published standard atmosphere.
- Finding and reading the handbook's files, refusing bad ones, and matching each name in rules.json to
  its quantity.
- Rounding a request's extra places, and that it then gets the reply of its rounded form. A reading
  that needs no rounding is proved to be taken as it was sent.
- Filling in each sample with the measurements from outside its list, and refusing a bad run.
- Which quantities are `unsteady`, the order of `at_times`, and its numbers of `samples`.
- That a fault which the readings rule out is left out of `undecided`.
- The names and limits of the JSON fields, and whether a bad datagram gets an error or silence.
- That `next` is the most useful step. That covers which measurement it names, which of the undecided
  faults it bears on, and whether a margin that isn't impossible needs a `recheck`.
- The `value` of the two splits and the drier drop. It's proved only to be within its bounds.
- That each datagram is received unchanged and handled once, that the longest reply fits in one, and
  stopping.

Checked at run time: the limits on a request's and a handbook's values as they're read, and that the
altitude formula gives 0 to 30 psi. A failure of that last one would lose only one reply.
