# Notes

## Open questions
None.

## Rules that must always hold
1. Nobody's own answers or address are kept, apart from the limits that README.md states, all of which the
   owner accepts.
   - The disk has only running tallies, and no batch is saved until the earlier ones have been erased.
   - The log never has a phone's address, ticket or answers.
   - The server never takes reports in a way that remembers their addresses. A second after a datagram has
     been answered or dropped, neither its answers nor its sender's address is in the process's memory, in
     any form.
2. No report is accepted whose answers could be relied on.
3. The tallies are exact. A confirmed report is counted, in the tally for its own version and flip
   probability, and no report is counted twice. Each is in exactly one season, so the seasons add up to the
   whole.
4. Each tally is corrected with its own flip probability.
5. A question that a visitor's guide didn't ask never counts as their no.
6. A version's questions can't change once it has a report in any season, so answers keep their meaning.
   While they can still change, no phone is told to forget a report for its number of answers.
7. Rangers aren't told that one trail or page is ahead of another, or that its use went up or down, when
   it's too close to call or a season didn't ask.
8. A further report never increases a question's margin, before that's rounded or cut off at 0 and 100%.
9. No season ends with fewer than 100 reports. Once one has ended, its tallies and tables never change,
   whatever is reported, published, hidden or shown, and through any crash.
10. Hiding a question loses no answers, and never changes another's share or its number of reports. Once
    everything is shown again, every table is as if nothing had ever been hidden.

## Other rules
- Every copy of a report gets its ticket's first verdict, or `unsure` once the ticket has expired. Any ticket
  from before a restart is `unsure`, even if it was never used and the restart was clean, since losing a
  report is better than counting it twice.
- A period ends when the first batch after its five minutes or its million reports begins. So a flood is
  logged then, and not at all if the period has had its five minutes by that time.
- Reports are saved in batches, so a verdict takes about 200 ms. A copy that arrives meanwhile gets no
  reply of its own.
- A report with the wrong number of answers that's in the same batch as its version's first report may
  be `unpublished` or `mismatched`.
- While earlier tallies can't be erased from the disk, every report is answered `unsaved`.
- A share that noise takes below 0% or above 100%, or a change that it takes beyond 100 points, is shown at
  that end, with its usual margin from there.
- Places with the same estimate are listed by name. A question with no reports comes last, unranked.
- A report that's waiting in a batch when `begin` comes doesn't count towards the old season's 100.
- When an empty season is renamed, its old name is free again. It can be renamed even if it's the 120th.
- `tallies VERSION SEASON` is `ok 0` for any published version with no reports in that season, even one
  that was published after it ended.
- A hidden question that no version asks any more counts towards the 2,000 that can be hidden, and not
  towards the 2,000 that can be published.
- Versions, ended seasons and tallies can't be removed or reset. To start afresh, use another data
  folder.
- Any ranger may publish, begin a season, or hide or show a question for all rangers.
- A wrong token, an unknown command, a second `login` or ten idle minutes close the connection. Any other
  command with the wrong words after it is refused, and the connection stays open.
