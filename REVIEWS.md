# Reviews

## 2027-01-08, at 4f407d7
**No bug found.** These were tried on the built server, over UDP:
- 30,000 random readings and runs, with the sample handbook and nine random sets of rules and
  accuracies. Every reply matched a separate model, field for field.
- The edges of rounding, of the temperature limits, and of a stopped, settling or impossible reading.
  Huge exponents, numbers of 7,000 digits, escaped and repeated names, and 8,192 and 8,193 bytes.
- Handbook files that were cut short, doubled, reordered, linked or replaced while in use, with a
  spreadsheet's quirks, or with 140,000 rows. 100 faults of the longest text, in a reply of 56 KB.
- 16 callers at once, a second local address, and sending the server its own replies. A public sender
  couldn't be tried.

### For the owner to decide
Each of these follows the rules as they're written, but could mislead. The worst comes first. They use
R-404A at altitude 0, and take what they don't give from a healthy cooler: `suction_psig` 62,
`suction_line_f` 35, `liquid_psig` 236.8, `liquid_line_f` 91, `ambient_f` 78, `box_f` 37 and
`drier_outlet_f` 90.5.

1. **A stop isn't seen if either pressure is beyond its chart.** That's usual with a printed chart that
   has dew points only when it's cold, and bubble points only when it's warm. Blank the sample's dew
   column above 40 °F and its bubble column below 50 °F, and send this:

       {"refrigerant":"R-404A","altitude_ft":0,"ambient_f":78,"box_f":37,"samples":[
        {"at_s":0,"suction_psig":81,"suction_line_f":40,"liquid_psig":81,"liquid_line_f":78},
        {"at_s":60,"suction_psig":62,"suction_line_f":50,"liquid_psig":236.8,"liquid_line_f":99}]}

   Both samples count, `at_times` has "low charge" and "expansion valve overfeeding", and `next` is a
   `recheck`. The full chart gives no fault, and `wait`. Should equal pressures be a stop on any chart?
2. **Other stops aren't seen either,** as README.md says. A pumped-down system (`suction_psig` 10,
   `liquid_psig` 170, `liquid_line_f` and `drier_outlet_f` 78) gets "low charge", with no `next`. An
   idle one with only `suction_psig` 80, `suction_line_f` 37 and `box_f` 37 measured gets "expansion
   valve overfeeding". A run that begins just after a start is judged as if it had settled.
3. **A close call looks like a healthy cooler.** `liquid_line_f` and `drier_outlet_f` 83 is a subcooling
   of 17 (14.86 to 19.07), where normal ends at 15. There's no fault, nothing undecided and no `next`.
   Should it get a `refine`?
4. **One sample can hide a number that's abnormal throughout.** Take ten samples with a subcooling of 23
   (`liquid_line_f` and `drier_outlet_f` 77), of which one has `suction_line_f` 27. `at_times` has
   "expansion valve overfeeding" in 1 sample. "high subcooling" isn't named, though that fault's signs
   don't include it.
5. **A wrong name can give a false fault.** The healthy cooler sent as R-407C gets "expansion valve
   overfeeding". It does also get a `recheck`.
6. **Swapped hoses aren't noticed until a pipe is measured.** With only `suction_psig` 236.8,
   `liquid_psig` 62, `ambient_f` 78 and `box_f` 37, the faults are "low condenser split" (−54) and "low
   evaporator split" (−64). Three faults are ruled out, and there's no `recheck`. Should a suction
   pressure far above the liquid's be impossible?
7. **A fault's name can hide an abnormal number,** which is the open question in NOTES.md. Add a fault
   "high subcooling" that also needs a high drier drop, and send `liquid_line_f` 77 and `ambient_f` 75
   with no `drier_outlet_f`. Subcooling is 23, `faults` is empty, and the name is only `undecided`.
