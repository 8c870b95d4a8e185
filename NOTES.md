# Notes

## Open questions
- Should a pressure beyond its chart make a reading impossible, where the chart's end already shows a
  margin or a split below −15 °F? Should it hold back the other side's faults even where it doesn't? For
  now it does neither. So an R-404A cooler that's sent as R-134a, whose chart has no dew points above
  40 °F, can still get "overcharge or air in the system", though with a `recheck` of `suction_psig`.

## Rules that must always hold
1. My vapor readings always use the dew table, and my liquid readings the bubble table.
2. I never get a temperature for a pressure that's beyond my table.
3. A point that my table lists comes back exactly.
4. If my gauges are as good as I said, the true margin is inside the range that I'm given.
5. I'm never told of a fault when gauge error could put the reading within its normal range.
6. When the readings show one of my handbook's faults whatever the gauge error, I'm told of it, unless
   the reading is impossible, stopped or settling, or is in a run with a counted sample that's
   impossible.
7. A reply lists a fault only once, so I'm never told both that I have it and that it's undecided.
8. I never get a temperature read across a wider step than I allowed.
9. An impossible reading never tells me of a fault, and never rules one out.
10. A request with extra places gets the same reply as its rounded form.
11. A run tells me of a fault only if a counted sample shows it whatever the gauge error, and never
    drops one of my handbook's that a counted sample could have.
12. A stopped or settling reading never tells me of a fault, and never rules one out.
13. Every counted sample's true margin is inside the run's range.
14. A reply that tells me of one of my handbook's faults is just as it would be if abnormal numbers
    were never listed.
15. A system with everything in its normal range gets no fault.
16. No sample counts if it's less than `settle_s` from a stopped one, on either side.
17. If I'm told of no fault and no next step, then all five quantities are known, and each one's `value`
    is in its normal range in every counted sample.

## Other rules
- If none of the handbook's faults is in `faults` or `at_times`, each quantity that's below or above
  its normal range is listed as a fault of its own, an abnormal number. Rules 5, 7, 9, 11 and 12 hold
  for these too. They're never in `undecided` or `bears_on`.
- A handbook's fault may have an abnormal number's name. If that fault is ruled out, the number can
  still be listed.
- Gauges are taken to be zeroed in the open air at the job.
- Both ends of a normal range count as normal.
- A refrigerant's name matches whatever its case, hyphens and spaces. Two charts can't share a name.
- A chart's rows may be in any order. Each column needs two points or more, its pressure has to rise
  with the temperature, and no dew point may be colder than a bubble point at the same pressure or
  less, or as cold as one at less. That goes for points on different rows too.
- An unknown name in rules.json or accuracy.json stops the server from starting. A null sign counts as
  left out, but a null `stopped_psi`, `settle_s` or `steady_f` is refused.
- Hidden files in charts/, and those that don't end in .csv, are ignored.
- A pressure beyond its chart supports no fault and rules none out. The other margin is still given.
- For a close call, `refine` names the measurement with the wider range, or the one that's subtracted
  from on a tie. A range with a bound missing is the widest.
- A negative margin is reported as it is, and the fault rules apply to it unless the reading is
  impossible, stopped or settling.
- `stopped_psi` goes by the pressures as they were sent, whichever is higher, with no gauge error.
  Whether each is below its chart goes by the pressure once it's corrected for altitude.
- A quantity that's `off_chart` for a run is still `unsteady` if two of its other samples show that.
- `at_s` and `settle_s` are written as an `id` is, so 60.0 and "60" are refused.
- Pressures run from −30 to 10,000 psig, temperatures from −459.67 to 1,000 °F, and altitudes from
  −16,000 to 36,000 feet. A number that's outside those once it's rounded is refused, and so is an
  unknown field. A null measurement counts as not taken.
- A measurement or an altitude may be in quotes if it has no exponent, and is rounded there too.
- If an error's message gives a column, that's counted in the request's rounded form.
- A datagram gets no reply if it's over 8,192 bytes, repeats a name (even within a sample), or isn't a
  JSON object with a `refrigerant`. If that's there but null, it gets an error.
- A public address gets no reply, even a global IPv6 one on the same Wi-Fi. Carrier-grade NAT and
  other reserved ranges count as private, apart from Teredo's. There's no sign-in, since a request
  changes nothing.
