# Notes

## Open questions
None.

## Rules that must always hold
1. Nobody's own answers or address are stored. Only running tallies are, and no batch is saved until
   the earlier ones have been erased.
2. No report is accepted whose answers could be relied on.
3. The tallies are exact. A confirmed report is counted, in the tally for its own version and flip
   probability, and no report is counted twice.
4. Each tally is corrected with its own flip probability.
5. A question that a visitor's guide didn't ask never counts as their no.
6. Answers keep their meaning: a version's questions can't change once it has a report in any season.
7. Rangers aren't told that one trail or page is ahead of another when it's too close to call.
8. A further report never increases a question's margin, before that's rounded or cut off at 0 and 100%.
9. The server never takes phones' reports in a way that remembers their addresses. A second after a
   datagram has been answered or dropped, neither its answers nor its sender's address is in the
   process's memory, in any form, apart from the limits below.
10. No phone is told to forget a report for its number of answers while its version can still be
    corrected.
11. Once a season has ended, its tallies and tables never change, whatever is reported, published, hidden
    or shown, and through any crash.
12. Every counted report is in exactly one season, so the seasons add up to the whole.
13. Rangers aren't told that use went up or down when it's too close to call, or when a season didn't ask.
14. No season ends with fewer than 100 reports.
15. Hiding loses no answers. Once everything is shown again, every table is as if nothing had ever been
    hidden.
16. Hiding one question never changes another's share or its number of reports.
17. The log never has a phone's address, ticket or answers.

## Other rules
- The least flip is 10%, whatever the number of questions. That hides one answer, and not a route: at
  10%, a report tells two routes that differ in ten answers apart 999 times in 1,000.
- A tally may hold one report, and rangers may read it at any time. So reading it before and after a
  report, or comparing two backups, shows that report's randomized answers, with no sender. An ended
  season keeps such a tally for good, since `begin` only asks for 100 reports in the whole season. That's
  the limit of rule 1, and the owner accepts it.
- The very latest sender's address stays in the process's memory until the server reads the next datagram,
  of any kind or length, and for up to 200 ms more. None is read while a batch is being saved. That's the
  limit of rule 9, and the owner accepts it.
- A ranger's command holds the tallies that it began with, until its reply has been sent or its connection
  closes. If a report is counted meanwhile, the memory has the tallies from before it and after it.
- Rule 9 is about the process. A datagram also passes through the operating system's buffers, which the
  server can't wipe.
- Forged reports aren't kept out. Anyone who can reach the UDP port can make up any number of them,
  and they count like any others.
- Losing a report at a restart, even a clean one, is better than counting it twice. So any ticket from
  before the restart is answered `unsure`, even if it was never used.
- A period ends when the first batch after its five minutes or its million reports begins. So a flood is
  logged then, and not at all if the period has had its five minutes by that time.
- An estimate that noise takes below 0% or above 100% is shown at that end, with its usual margin.
- Places with the same estimate are listed by name. A question with no reports comes last, unranked.
- Reports are saved in batches, so a verdict takes about 200 ms. A copy that arrives meanwhile gets no
  reply of its own.
- A report with the wrong number of answers that's in the same batch as its version's first report may
  be `unpublished` or `mismatched`.
- While earlier tallies can't be erased from the disk, every report is answered `unsaved`.
- Every copy of a report gets its ticket's first verdict, or `unsure` once the ticket has expired.
- A change that noise takes beyond 100 points is shown at that end, with its usual margin from there.
- A report that's waiting in a batch when `begin` comes is counted in the new season, and doesn't count
  towards the old one's 100.
- An empty season can't be renamed to an ended season's name. Its own old name is free again, and it can
  be renamed even if it's the 120th.
- `tallies VERSION SEASON` is `ok 0` for any published version with no reports in that season, even one
  that was published after it ended.
- A question that's hidden as its season ends has its row in that season's table from then on, if it has
  reports in it.
- A hidden question that no version asks any more counts towards the 2,000 that can be hidden, and not
  towards the 2,000 that can be published. Once it's shown it's unknown, so a second `show` is refused.
- Versions, ended seasons and tallies can't be removed or reset. To start afresh, use another data
  folder.
- Any ranger may publish, begin a season, or hide or show a question for all rangers. A wrong token, an
  unknown command, a second `login` or ten idle minutes close the connection. Any other command with the
  wrong words after it is refused, and the connection stays open.
