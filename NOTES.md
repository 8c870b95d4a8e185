# Notes

## Rules that must always hold
A single reading is a run of one sample. A fault is one of my handbook's, or an abnormal number.

1. My vapor readings always use the dew table, and my liquid readings the bubble table.
2. I never get a temperature for a pressure that's beyond my table, or one that's read across a wider
   step than I allowed.
3. A point that my table lists comes back exactly.
4. If my gauges are as good as I said, the true margin of my reading, or of every counted sample in my
   run, is inside the range that I'm given.
5. I get a fault only if a counted sample supports it whatever the gauge error. So I never get one when
   gauge error could put the reading within its normal range, or when everything is in its normal range.
6. When a counted sample supports one of my handbook's faults whatever the gauge error, I get that
   fault, unless a counted sample is impossible. One that a counted sample could have is never dropped,
   though it may be undecided.
7. A reply lists a fault only once, so it never says both that I have it and that it's undecided.
8. An impossible, stopped or settling reading never supports a fault, and never rules one out.
9. No sample counts if it's less than `settle_s` from a stopped one, on either side.
10. If I get no fault and no next step, then all five quantities are known, and each one's `value` is in
    its normal range in every counted sample.

## Other rules
Requests:
- Gauges are taken to be zeroed in the open air at the job.
- A refrigerant's name matches whatever its case, hyphens and spaces.
- Pressures run from −30 to 10,000 psig, temperatures from −459.67 to 1,000 °F, and altitudes from
  −16,000 to 36,000 feet. A number that's outside those once it's rounded is refused, and so is an
  unknown field. A null measurement counts as not taken.
- A measurement or an altitude may be in quotes if it has no exponent, and is rounded there too.
- `at_s` and `settle_s` are written as an `id` is, so 60.0 and "60" are refused.
- If an error's message gives a column, that's counted in the request's rounded form.
- A datagram gets no reply if it repeats a name (even within a sample), or isn't a JSON object with a
  `refrigerant`. If that's there but null, it gets an error.
- A global IPv6 address is public even on the same Wi-Fi, and carrier-grade NAT counts as private.
  There's no sign-in, since a request changes nothing.

Replies:
- Both ends of a normal range count as normal.
- A negative margin is reported as it is, and the fault rules apply to it unless the reading is
  impossible, stopped or settling.
- `stopped_psi` goes by the pressures as they were sent, whichever is higher, with no gauge error.
  Whether each is below its chart goes by the pressure once it's corrected for altitude.
- A quantity that's `off_chart` for a run is still `unsteady` if two of its other samples show that.
- If a handbook's fault has an abnormal number's name and is ruled out, the number can still be listed.
- The less certain of two measurements is the one with the wider range, or the one that's subtracted
  from on a tie. A range with a bound missing is the widest.

The handbook:
- A chart's rows may be in any order. Each column needs two points or more, its pressure has to rise
  with the temperature, and no dew point may be colder than a bubble point at the same pressure or
  less, or as cold as one at less. That goes for points on different rows too.
- Hidden files in charts/, and those that don't end in .csv, are ignored.
- An unknown name in rules.json or accuracy.json stops the server from starting. A null sign counts as
  left out, but a null `stopped_psi`, `settle_s` or `steady_f` is refused.
