# Notes

## Open questions
- **How little flipping is too little?** The spec wants no reliable answer from anyone, and gives no
  number. A report has to flip at least 10% of the time, or it's refused. That hides one answer, and
  not a route: at 10%, a report tells two routes that differ in ten answers apart 999 times in 1,000.
  The alternative is a higher minimum, or one that rises with the number of questions.
- **May a tally hold just one report?** Exact tallies mean that the first report in a group is the
  whole tally, and that a ranger who reads a tally before and after a report can subtract. What that
  shows is still randomized, and has no sender. Hiding it would take inexact or delayed tallies, so
  it isn't hidden. Two backups can be subtracted in the same way, and so can the store's files while
  a failing disk keeps the tallies from before the last batch.
- **Should forged reports be kept out?** Phones have no identity, so anyone who can reach the UDP
  port can make reports up. Limiting each sender would mean remembering addresses, so nothing does.
  One hello is enough for any number of reports, and they can't be taken out again.
- **Is losing a report better than counting it twice?** Telling which is which after a restart would
  take a stored record of each report. So one that's in flight then is answered `unsure`, and dropped.
  That's so even after a clean restart, for a ticket that was never used.

## Rules that must always hold
1. Nobody's own answers or address are stored. Only running tallies are, and no batch is saved until
   the earlier ones have been erased.
2. No report is accepted whose answers could be relied on.
3. The tallies are exact. A confirmed report is counted, in the tally for its own version and flip
   probability, and no report is counted twice.
4. Each tally is corrected with its own flip probability.
5. A question that a visitor's guide didn't ask never counts as their no.
6. Answers keep their meaning: a version's questions can't change once it has a report.
7. Rangers aren't told that one trail or page is ahead of another when it's too close to call.
8. A further report never increases a question's margin, before that's rounded or cut off at 0 and 100%.
9. The server never takes phones' reports in a way that remembers their addresses.
10. No phone is told to forget a report for its number of answers while its version can still be
    corrected.

## Other rules
- An estimate that noise takes below 0% or above 100% is shown at that end, with its usual margin.
- Places with the same estimate are listed by name. A question with no reports comes last, unranked.
- Reports are saved in batches, so a verdict takes about 200 ms. A copy that arrives meanwhile gets no
  reply of its own.
- A report with the wrong number of answers that's in the same batch as its version's first report may
  be `unpublished` or `mismatched`.
- While earlier tallies can't be erased from the disk, every report is answered `unsaved`.
- Every copy of a report gets its ticket's first verdict, or `unsure` once the ticket has expired.
- Versions and tallies can't be removed or reset. To start afresh, use another data folder.
- Any ranger may publish. A wrong token, an unknown command or ten idle minutes close the connection.
