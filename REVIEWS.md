# Reviews

## 2027-01-08, at 4f407d7
**No bug found.** These were tried on the built server, over UDP:
- 30,000 random readings and runs, with the sample handbook and nine random sets of rules and
  accuracies. Every reply matched a separate model, field for field.
- The edges of rounding, of the temperature limits, and of a stopped, settling or impossible reading.
  Huge exponents, numbers of 7,000 digits, escaped and repeated names, and 8,192 and 8,193 bytes.
- Handbook files that were cut short, doubled, reordered, linked or replaced while in use, with a
  spreadsheet's quirks, or with 140,000 rows. 100 faults of the longest text, in a reply of 56 KB.
- 16 callers at once, a second local address, and sending the server its own replies. A public sender
  couldn't be tried.

### For the owner to decide
Each of these follows the rules as they're written, but could mislead. The worst comes first. They use
R-404A at altitude 0, and take what they don't give from a healthy cooler: `suction_psig` 62,
`suction_line_f` 35, `liquid_psig` 236.8, `liquid_line_f` 91, `ambient_f` 78, `box_f` 37 and
`drier_outlet_f` 90.5.

1. **A stop isn't seen if either pressure is beyond its chart.** That's usual with a printed chart that
   has dew points only when it's cold, and bubble points only when it's warm. Blank the sample's dew
   column above 40 °F and its bubble column below 50 °F, and send this:

       {"refrigerant":"R-404A","altitude_ft":0,"ambient_f":78,"box_f":37,"samples":[
        {"at_s":0,"suction_psig":81,"suction_line_f":40,"liquid_psig":81,"liquid_line_f":78},
        {"at_s":60,"suction_psig":62,"suction_line_f":50,"liquid_psig":236.8,"liquid_line_f":99}]}

   Both samples count, `at_times` has "low charge" and "expansion valve overfeeding", and `next` is a
   `recheck`. The full chart gives no fault, and `wait`. Should equal pressures be a stop on any chart?
2. **Other stops aren't seen either,** as README.md says. A pumped-down system (`suction_psig` 10,
   `liquid_psig` 170, `liquid_line_f` and `drier_outlet_f` 78) gets "low charge", with no `next`. An
   idle one with only `suction_psig` 80, `suction_line_f` 37 and `box_f` 37 measured gets "expansion
   valve overfeeding". A run that begins just after a start is judged as if it had settled.
3. **A close call looks like a healthy cooler.** `liquid_line_f` and `drier_outlet_f` 83 is a subcooling
   of 17 (14.86 to 19.07), where normal ends at 15. There's no fault, nothing undecided and no `next`.
   Should it get a `refine`?
4. **One sample can hide a number that's abnormal throughout.** Take ten samples with a subcooling of 23
   (`liquid_line_f` and `drier_outlet_f` 77), of which one has `suction_line_f` 27. `at_times` has
   "expansion valve overfeeding" in 1 sample. "high subcooling" isn't named, though that fault's signs
   don't include it.
5. **A wrong name can give a false fault.** The healthy cooler sent as R-407C gets "expansion valve
   overfeeding". It does also get a `recheck`.
6. **Swapped hoses aren't noticed until a pipe is measured.** With only `suction_psig` 236.8,
   `liquid_psig` 62, `ambient_f` 78 and `box_f` 37, the faults are "low condenser split" (−54) and "low
   evaporator split" (−64). Three faults are ruled out, and there's no `recheck`. Should a suction
   pressure far above the liquid's be impossible?
7. **A fault's name can hide an abnormal number,** which is the open question in NOTES.md. Add a fault
   "high subcooling" that also needs a high drier drop, and send `liquid_line_f` 77 and `ambient_f` 75
   with no `drier_outlet_f`. Subcooling is 23, `faults` is empty, and the name is only `undecided`.

## 2027-01-08, a second review, at e770a9b
**No bug found.** This one looked where the first didn't. On the built server:
- 20,000 readings and runs that need rounding, with shuffled names, odd white space, quoted numbers and
  byte-order marks. Each got the reply of its rounded form.
- 100,000 damaged requests. Each got a reply exactly when another JSON parser found a request in it,
  with the right `id`, and none panicked. Also 4,000 nested lists, an empty datagram, and huge `id`s.
- Every 10 feet of altitude, which was within 0.001 psi of the standard atmosphere, and README.md's two
  examples. These went over IPv6.
- Handbooks with repeated names or columns, short and long rows, other encodings, odd file names, and 0
  or 101 faults. Each loaded or was refused with its reason.
- Floods of 1.2 million datagrams from changing ports, half of them 60 samples against 100 faults (11 ms
  each). Memory stayed near 3 MB. SIGTERM during a flood, a restart, and a second server on its port.

Twenty senders' addresses were tried on the simulated network. Public ones got no reply, even inside a
6to4 or 64:ff9b::/96 address, but see case 14.

### More for the owner to decide
These also follow the rules as they're written. They use the same healthy cooler, worst first.

8. **An ordinary stop can give a false fault, even in a run that sees it.** The pressures take time to
   meet, and the samples from that time count. Here the compressor stops just after the first sample:

       {"refrigerant":"R-404A","altitude_ft":0,"ambient_f":78,"box_f":37,"samples":[
        {"at_s":0,"suction_psig":62,"suction_line_f":35,"liquid_psig":236.8,"liquid_line_f":91},
        {"at_s":60,"suction_psig":75,"suction_line_f":36,"liquid_psig":175,"liquid_line_f":80},
        {"at_s":120,"suction_psig":81,"suction_line_f":40,"liquid_psig":81,"liquid_line_f":78}]}

   `stopped` is 1, `at_times` has "expansion valve overfeeding", and there's no `next`. Should the
   samples just before a stop be left out too?
9. **A very wrong name still gives "overcharge" until the suction line is measured.** Send R-134a for a
   healthy R-404A cooler with `liquid_psig` 204.5, `liquid_line_f` and `drier_outlet_f` 81, `ambient_f`
   70 and no `suction_line_f`. `faults` has "overcharge or air in the system", with no `recheck`, though
   the evaporator split is −26.36. Should a split that far below zero be impossible?
10. **A missing measurement can look like a healthy cooler.** With no `liquid_line_f` or
    `drier_outlet_f`, there's no fault, nothing undecided and no `next`, though subcooling is
    `not_measured`. Adding `liquid_line_f` 77 gives "high subcooling". Should `next` ask for it?
11. **One mistyped digit in a chart can load, and give a false fault.** With 59.3 for 69.3 in R-404A's dew
    column, `suction_line_f` 34 gets "expansion valve overfeeding" and no `next`. Superheat is 2.97, where
    the right chart gives 9.21. Should a chart with such a kink get a warning?
12. **A bad air probe is believed.** `ambient_f` 0, or 25.5 from a probe that's set to °C, gets "dirty
    condenser" and no `next`. So does −196.6, with a condenser split of 296.6.
13. **`refine` can name an instrument that can't settle the call.** With `suction_gauge_psi` 0.1 and
    `pipe_clamp_f` 0.7, `suction_line_f` 45.9 gets `refine` of `suction_psig`. A perfect gauge leaves it
    undecided, and a clamp of 0.2 decides it. Also, README.md's `refine` doesn't say that a better
    instrument counts only once it's in accuracy.json and the server has been restarted.
14. **Teredo's isn't the only reserved range that can lead to the internet.** 64:ff9b:1::808:808 is
    answered. On a network that uses that local NAT64 prefix, it stands for a public IPv4 address, so a
    forged sender could aim replies at a stranger. This was seen only in simulation.
