# Notes

## Open questions
- **What do the gauges really send?** SPEC.md gives no format and no units. The server takes one
  JSON object in each datagram, in psig, °F and feet, and each field's name ends with its unit.
- **What are the mechanic's tables measured against?** They're taken to be in psig at sea level, as
  printed charts are, and the gauges to be zeroed in the open air at the job.
- **What makes a measurement the most useful?** It's taken to be the one that bears on the most
  faults that are still undecided.

## Rules that must always hold
1. My vapor readings always use the dew table, and my liquid readings the bubble table.
2. I never get a temperature for a pressure that's beyond my table.
3. A point that my table lists comes back exactly.
4. If my gauges are as good as I said, the true margin is inside the range that I'm given.
5. I'm never told of a fault when gauge error could put the reading within its normal range.
6. When the readings show a fault whatever the gauge error, I'm told of it.
