# Reviews

## 2027-01-07, at 9c84215

### Bug: a whole batch's addresses stay in memory, each with its own answers
**Input.** Start the built server with `--phones 127.0.0.1:PORT`, and publish version 1 with 40 questions.
Bind 50 phones to different addresses, such as 127.78.x.y, and get each a ticket. Have all of them send a
report of random answers at flip 25 within 200 ms, and wait for the 50 `counted`. Then search the process's
writable memory (`/proc/PID/mem`) for each address: its four bytes *in reverse order*, `ff ff 00 00`, and
the port, low byte first.

**Right answer.** At most the very latest sender is found, and none of the 50 once another datagram has
come. SPEC.md says that "individual answers and sender addresses are never stored", and rule 9 in NOTES.md
says that addresses aren't remembered. The owner counted addresses left in memory after their replies as
storing them (the ticket in e0afc81), and has accepted only the limit on the latest sender.

**What it did.** None was there before the phones first sent anything. Afterwards:

| When | Addresses found, with their ports | Of those, with their own answers |
|-|-|-|
| After the verdicts | 50 | 49 |
| After 20 other phones' `hello` | 50 | 49 |
| After five more idle minutes | 50 | 49 |
| In a second run, after 20 other phones' reports, one at a time, and five idle minutes | 18 | 17 |

The 8 bytes that start 32 bytes after an address point to that visitor's randomized answers, one to a byte,
with only the first few overwritten. So whoever gets a copy of the memory can tell who sent what:
```
127.78.173.150:46215 sent  yynyynynynynnyyyyyynynynnyyyynynnynyyyyy
in memory 5 minutes later  ??????nnynynnyyyyyynynynnyyyynynnynyyyyy
```
Five phones at once show it too: all five were found after the others' `hello`. Phones that report one at
a time leave only the latest, and a search for the bytes in their usual order also finds only that one.

### For the owner to decide
- **Hidden trails come back when a season ends** (the open question in NOTES.md). Publish `trail:rim
  trail:mill`, send 3,000 reports at flip 10 with 1,740 and 1,140 yeses, and `hide trail:mill`. `usage trails
  first` has only rim, at 56.9% to 63.1%. After `begin summer` it has the mill again, and rim is 56.6% to
  63.4%. A `compare` of two ended seasons has the mill too. So a closed trail returns in every finished
  season in which an old guide reported. The ticket says that a hidden question has no row, and the seasons
  ticket says that ended tables never change, "whatever is reported or published". Either could win. The
  words "hidden or shown" in rule 11 were added with hiding, and aren't the owner's.
- **The largest store is slower than README.md says.** With 40 seasons that use every version, question and
  flip, `compare` took 4 to 6 s, where README.md gives 1 to 3 s for a table. With 119, the server took
  4.2 GB, a verdict took 5 to 10 s, and a burst of 8,000 reports was all `unsaved`, on a healthy disk. The
  log also said that earlier tallies couldn't be erased yet. Nothing was miscounted, and a park is unlikely
  to get there.
- Two limits that you've accepted are as stated. A stranger's one forged report fixes a misspelled version
  for good, and `tallies` shows a lone report's randomized answers.

### Tried, with nothing wrong
- 2,800 random steps of publishing, reporting, beginning, hiding, showing and restarting, with ties and
  shares beyond 0 and 100%. About 37,000 replies matched a separate model, written with exact fractions.
- 60 phones sending everything twice and three rangers hiding and beginning, through 25 kills and stops.
  The tallies had exactly the 7,609 confirmed reports, and no ended table changed.
- Strangers, commands cut off before their newline, odd bytes and numbers, lines and datagrams that are too
  long, and seven ways to write every address.
- A second server on the same folder or port, a folder reached through a link or replaced while in use,
  files cut short or removed, a torn last write, and writes that fail and then recover. A journal that lost
  its last 100 bytes dropped the last `hide` and `begin`, and logged that it was cut. Worse cuts are refused.
- 200 versions of 500 questions at all 40 flips, with all 2,000 questions hidden and then shown.

## 2027-01-07, second review, at 2aee150

### Bug: a lone phone's address and answers also stay in memory, after other datagrams have come
This breaks the same rules as the bug above, which isn't mended yet, but it needs no batch. It's the smaller
of the two, since the next report clears the address.

**Input.** Start the built server, and publish version 1 with 40 questions. From one phone at 127.78.x.y, get
a ticket, send random answers at flip 25, and wait for `counted`. Have 20 phones at other addresses each send
`hello`, 0.3 s apart, and wait five minutes. Then search the process's writable memory for the first phone's
address and port, written as above, and for its answers, both as `y` and `n` and as bytes of 1 and 0.

**Right answer.** None of them is found. The limit in NOTES.md that the owner accepted keeps an address only
"until the next datagram overwrites it". It doesn't cover answers, which SPEC.md says are never stored.

**What it did.** In both of two runs, it had the address, the port and all 40 answers as text. So on a quiet
night, a copy of the memory tells who reported last, and what they sent. Answers also stay with no address:
- A report at flip 0 is refused as `reliable`, but its 40 *unflipped* answers were still there as text after
  the 20 `hello` and five minutes. They went with the next report.
- Some answers outlast many later reports. With 500 questions, 100 phones reported one at a time, and one more
  five minutes later. The 33rd's answers were still there whole, as text, and at least the last 30 answers of
  the 1st and the 3rd as bytes. Runs with 40, 100 and 300 questions each kept one early report's.

### For the owner to decide
- **`compare` can call a large change that didn't happen, if visitors choose their own flip.** Publish
  `trail:cave`, send 3,000 reports at flip 10 with 1,500 yeses, and `begin summer`. Half still use the cave,
  but now those who do choose flip 40. So send 1,500 at flip 10 with 150 yeses, and 1,500 at flip 40 with 900.
  The row is `cave 50.0% 5.9% -44.1 -49.4 -38.8 down`. That follows your weights, and README.md says that a
  share "leans" then. But no table warns that its tallies disagree, here by 100 points.
- **One stranger can cut a ticket's life to about ten seconds.** A Python loop that sent reports at flip 0,
  with made-up last 16 digits in their tickets, ended a period every 5 s. After 25 s of that, an honest
  phone's unused ticket got `unsure`, so it would forget a report that was never counted. README.md states
  the limit of a million reports. Refused ones count towards it, and such a flood shows in no tally or log.
- **A season's misspelled name is fixed for good by its first report.** After `begin sumer` and one report,
  `begin summer` is refused, as the ticket asks. In a busy park that leaves no time to correct it.

### Tried, with nothing wrong
- An error, a full disk and a kill at each write, sync and truncation of one batch, 42 cases in all. Every
  `counted` was kept and no `unsaved` was, and the files had just the latest tallies after each restart.
  Syncs that all fail, or take up to 11 s each, miscounted nothing either.
- The real files after each of 397 verdicts, while two rangers hid, showed and read: never an earlier tally.
- 120 copies of a data folder in use. Nine slow ones were refused as damaged, and none opened empty.
- The builds from before hiding and before seasons, on today's data. Each refuses it or loses nothing.
- Tickets on the real clock, across two periods. Ten minutes of reports grew neither the files nor the
  number open, and memory by 0.3 MB. A flood of 13 million refused reports left it at 57 MB.
- 1,500 silent connections with 256 descriptors, 20,000 commands sent at once, phones that leave before their
  verdict, a 12 s pause in mid-batch, and SIGINT, SIGTERM and SIGHUP with a report waiting.
- 20 rangers comparing without a break, on 120 seasons of README.md's ordinary size: verdicts took 0.2 s.
- A ticket in capitals, leading zeros, numbers that would wrap, odd `RANGER_TOKENS`, and README.md's "Try it".
