# Notes

## Open questions
- **How little flipping is too little?** The spec wants no reliable answer from anyone, and gives no
  number. A report has to flip at least 10% of the time, or it's refused.
- **May a tally hold just one report?** Exact tallies mean that the first report in a group is the
  whole tally, and that a ranger who reads a tally before and after a report can subtract. What that
  shows is still randomized, and has no sender. Hiding it would take inexact or delayed tallies, so
  it isn't hidden.
- **Should forged reports be kept out?** Phones have no identity, so anyone who can reach the UDP
  port can make reports up. Limiting each sender would mean remembering addresses, so nothing does.

## Rules that must always hold
1. Nobody's own answers or address are stored. Only running tallies are.
2. No report is accepted whose answers could be relied on.
3. The tallies are exact. A confirmed report is counted, in the tally for its own version and flip
   probability, and no report is counted twice.
4. Each tally is corrected with its own flip probability.
5. A question that a visitor's guide didn't ask never counts as their no.
6. Answers keep their meaning: a version's questions can't change once it has a report.
7. Rangers aren't told that one trail or page is ahead of another when it's too close to call.
