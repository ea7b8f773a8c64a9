# Deniable Trail Survey
This server tells a park's rangers which trails and guide pages are used, without learning anyone's route.
The park's offline guide asks yes-or-no questions, such as whether a visitor walked the rim trail. The phone
reverses some of the answers at random before it sends them, so no one answer can be relied on. The server
adds them up, corrects for the noise, and shows rangers an estimate for each trail and page. Rangers can also
compare one season with another, and hide a trail that has closed.

These words are used throughout:
- A **version** is a numbered list of questions, as one edition of the guide asks them.
- A **flip** is the percent chance with which a phone reverses each answer, from 10 to 49. A higher flip
  hides more about the visitor, and tells the park less.
- A **report** is what a phone sends for one visit: its version, its flip and its randomized answers.
- A **tally** is the running total of the reports that have the same version and flip. It has their number,
  and the number of yeses to each question. The server saves tallies, and doesn't save reports.

## Try it
You need Stet, Python 3 and bash. Run this from the project's folder. It starts a server with a throwaway data
folder, and sends it reports from made-up visitors.
```sh
stet build
TOKEN=$(python3 -c 'import secrets; print(secrets.token_hex(16))')
RANGER_TOKENS=ann:$TOKEN BACKUP_SENT=none \
  tmp/main --phones 127.0.0.1:7001 --rangers 127.0.0.1:7000 --data "$(mktemp -d)" &
SERVER=$!
sleep 1

# Any program that sends lines over TCP will do for a ranger. This one only needs bash.
ranger() (
  exec 3<> /dev/tcp/127.0.0.1/7000
  printf 'login %s\n%s\nquit\n' "$TOKEN" "$*" >&3
  cat <&3
)

ranger publish 1 trail:rim trail:falls page:bears
ranger publish 2 trail:rim trail:falls trail:cave page:bears

# After the address come a version, a flip, a number of visitors, and the percent who used each place.
demo/phone.py 127.0.0.1:7001 1 25 3000 70 30 50
demo/phone.py 127.0.0.1:7001 2 10 1000 70 30 27 50
ranger usage trails

ranger begin summer                              # The season named first ends
demo/phone.py 127.0.0.1:7001 1 10 3000 50 31 50  # Fewer walk the rim, and no guide has the cave
ranger compare trails first summer
kill $SERVER
```
The server begins with a warning about `DATA_THERE`, and a line that says it has made an empty store. Both are
expected with a new data folder, and [Running it for a park](#running-it-for-a-park) explains the warning. Each
`ok` is the server accepting a login or a command.

The answers are random, so the first table will only be close to this:
```
place  trail  used by    low   high  reports  too close to call with
    1  rim      70.5%  66.3%  74.7%     4000  none
    2  falls    31.4%  27.2%  35.6%     4000  3
    3  cave     30.6%  24.5%  36.8%     1000  2
```
- **used by** is the share of visitors who used the trail, among those whose guide asked about it. **reports** is
  how many of those reported.
- **low** and **high** are the ends of the range that the true share is likely to be in. At least 19 times in 20,
  *every* range in a table holds its true share.
- Two places are **too close to call** when their ranges overlap, and the last column lists those by number. Here
  the falls may not really be ahead of the cave.

The second table compares the two seasons, and will be close to this:
```
trail  before  after  change    low   high  call
cave    30.6%      -       -      -      -  unknown
falls   31.4%  31.0%    -0.4   -5.9   +5.1  too-close
rim     70.5%  50.0%   -20.5  -26.0  -15.0  down
```
- **change** is the second season's share less the first's, in percentage points. **low** and **high** are the ends
  of its range.
- The **call** is `up` if **low** is above zero, `down` if **high** is below it, and otherwise `too-close`.
  It's `unknown` if either season has no reports about the question.

## Before you rely on it
- **Have the guide set the flip.** The estimates assume that visitors who flip more go to the same places as the
  rest. If they don't, a share leans towards those who flip less, and its range doesn't allow for that. So if
  visitors choose their own flip, `compare` can call a change that didn't happen.
- **The ranges assume that those who report are typical.** They can't allow for a trail whose walkers never find
  a signal, or for one version's visitors differing from another's.
- **They also assume honest phones.** Anyone who can reach the phones' port can make up any number of reports,
  and those count like any others.
- **Flipping hides one answer, and not a whole route.** At flip 10, a report tells two routes that differ in ten
  answers apart 999 times in 1,000, and reports travel unencrypted. So a long list of questions calls for a
  higher flip.
- **Tallies can show one report's randomized answers,** though not who sent it. A tally of one report is just
  those answers, and an ended season keeps such a tally for good. A ranger who reads `tallies` before and after
  a report can subtract to find them, as can anyone who compares two backups.

## Running it for a park
Start the server as the example does, with these settings.

| Setting | What it's for |
|-|-|
| `--phones HOST:PORT` | Phones send their reports here, by UDP. It has to be the exact address that they send to, which is a full IP address or `localhost` |
| `--rangers HOST:PORT` | Rangers connect here, by TCP. **The connection isn't encrypted,** so keep this port on a private network |
| `--data FOLDER` | This folder holds the tallies, and is `data` by default |
| `RANGER_TOKENS` | This variable has a `name:token` pair for each ranger, separated by commas |
| `DATA_THERE` | Leave this variable unset for the first start, which warns that there's no data yet. After that set it to `1`, so that the server refuses to start if its data is missing, and doesn't begin again with none |
| `BACKUP_SENT` | Until this variable is set, each start warns that no backup is known. Set it to `none` if you need none. Otherwise set it to the folder where Stet's backup tool, which `stet deploy backup` writes, leaves its receipts |

If `--phones` stood for every address, as `0.0.0.0`, `::` or an empty host does, Stet's runtime would keep recent
senders' addresses in memory. So the server refuses to start with one of those, and exits with status 2.

### What stays on the disk
The server counts reports in batches, and saves the tallies in its data folder, which is called the store. Once a
report is confirmed, the store has only the latest tallies. If the disk is failing, the ones from just before the
last batch stay until it recovers. Freed disk blocks aren't wiped, so **encrypt the disk.**

### What stays in memory
A second after a phone's message has been answered or dropped, neither its answers nor its sender's address is in
the server's memory, whatever the reply was, and whether or not more traffic comes. A plain `stet build` does
this, as does a release. These do stay:
- **The very latest sender's address** stays until the server reads the next message, and for up to 200 ms more.
  It reads none while it's saving a batch.
- **A tally of one report** is that visitor's randomized answers until it has a second, or for good if its
  season ends first.
- **The tallies that a ranger's command began with** stay until its reply has been sent or its connection
  closes. Taking them from the latest ones gives the answers that were counted meanwhile.

The server can't wipe the operating system's network buffers, or pages that have been swapped out, so **turn
swap off or encrypt it.** To make Stet's runtime forget whom it last replied to, the server tries a reply that's
too long to send, twice in each batch. A trace of its system calls shows those failing, and nothing is sent.

### Checking the memory
What's left in memory depends on how a build lays it out, and `stet test --scripts` tries only a development
build. So check your own build with each new version of Stet or kind of machine. Run this from the project's
folder, on Linux. It takes about two minutes, and starts servers of its own on port 7100.
```sh
stet build
PROJECT=$PWD
for script in test/memory*.py test/flood.py; do
  if output=$(cd "$(mktemp -d)" && PROGRAM=$PROJECT/tmp/main PORT=7100 "$PROJECT/$script" 2>&1)
  then echo "$script passed"
  else echo "$script FAILED: $output"
  fi
done
```
All five scripts should pass. test/memory_faults.py needs `strace`, and the right to trace a process, and it says
so if either is missing.

### Size and speed
There's room for 200 versions, 500 questions in each, 2,000 different questions in all (hidden or not), and 120
seasons. Up to 2,000 questions can be hidden.

Every batch of reports rewrites the whole store, so phones wait longer as seasons add to it. With 120 seasons,
each with three versions of 100 questions at five flips, a phone waits about 0.2 s and a table takes up to 0.4 s.
A season that uses every version, question and flip there's room for adds 4 MB on disk and 35 MB of memory. With
40 of those, a phone's reply or a table takes 1 to 4 s, and comparing two of them can take 4 to 10 s.

## Seasons
One season is always open, and the first is named `first`. A data folder from before there were seasons
has all its reports in that one. A report belongs to the season that's open when it's counted, so **a
phone that finds a signal late is counted in the later season.** Versions belong to no season.

An ended season's table has only the questions with reports in it, and the open season's has every published one.
A comparison has a row for each question in either season's table, in order of name.

## Hiding a closed trail
After `hide trail:mill`, the mill has no row in `usage` or `compare`. The places and the too-close column come
from the rows that are left, whose ranges get a little narrower. It stays hidden, whatever is published,
until `show trail:mill`.
- **An ended season's tables never change, so they keep every row.** That's `usage` for an ended season,
  and `compare` for two ended ones. A comparison with the open season leaves hidden questions out.
- Phones notice nothing. Their answers about a hidden question are still counted, and `versions` and
  `tallies` still give it.

## The rangers' protocol (TCP)
Each command is a line. The reply is `ok N` and then N lines, or `error` and the reason.

| Command | What it does |
|-|-|
| `login TOKEN` | Comes first, with a token from `RANGER_TOKENS` |
| `publish VERSION QUESTION...` | Sets a version's questions, in the order that phones answer them. Each is `trail:NAME` or `page:NAME`, and is the same question in every version that has it. They can be corrected until the version's first report |
| `versions` | Lists each version and its questions |
| `begin NAME` | Ends the open season and opens a new one. If the open one has no reports it's just renamed, and if it's already named NAME nothing changes. It's refused if the open one has 1 to 99 reports, or NAME has ended. **Check the spelling,** since a season's first report fixes its name for good |
| `seasons` | Lists them oldest first, as in `spring reports 3000 ended` and `summer reports 0 open` |
| `tallies VERSION [SEASON]` | Lists its uncorrected tallies, as in `flip 25 reports 3 yeses 2 0 1`, for one season or all together |
| `usage trails [SEASON]`, `usage pages [SEASON]` | Shows the first table above, for one season or all together |
| `compare trails A B`, `compare pages A B` | Shows what changed from season A to season B, whichever came first |
| `hide QUESTION`, `show QUESTION` | Hides a question, written as for `publish`, or brings it back. If it's already so, nothing changes. Both refuse one that's neither hidden nor asked by any version |
| `hidden` | Lists the hidden questions, as in `trail:mill`: pages and then trails, each by name |
| `quit` | Closes the connection |

**Check `versions` before a guide goes out.** A version's first report fixes its questions for good, even
if they're wrong, and phones whose guide has another number of questions then forget their reports.

A version is a number from 0 to 4294967295, and a name is 1 to 64 of `a-z`, `0-9` and `-`.

A `publish`, `begin`, `hide` or `show` can fail to be saved. The ranger is then told to repeat it, and unlike a
refusal, it may have taken effect.

## The phones' protocol (UDP)
demo/phone.py is a working client. Each message is one datagram of text, of up to 1,200 bytes. A report is
sent with a **ticket,** which keeps its copies from being counted twice, and the reply to it is its **verdict.**

1. Flip each answer independently, with a chance of FLIP percent, which is a whole number from 10 to
   49. Do this once for a visit, and keep only the result.
2. When there's a signal, send `hello`, padded with spaces to 48 bytes. The reply is `ticket TICKET`.
   A ticket is good for at least five minutes, unless the server restarts or a million other reports
   come first.
3. Send `report TICKET VERSION FLIP ANSWERS`, where ANSWERS has a `y` or an `n` for each of the
   version's questions. Repeat it, with the same ticket, until the reply `TICKET VERDICT` comes.

| Verdict | What it means | What the phone does |
|-|-|-|
| `counted` | It's in the tally, on disk | Forgets the report |
| `unsure` | It may or may not have been counted | Forgets it, as it does if no reply ever comes |
| `unsaved` | The server couldn't save it | Tries later, with a new ticket |
| `unpublished` | The server doesn't know the version, or it has the wrong number of answers for a version that has no reports yet | Tries later, with a new ticket |
| `mismatched` | It has the wrong number of answers for a version that has reports | Forgets it |
| `reliable`, `invalid` | It has a FLIP under 10, or another fault | Forgets it |

Anything else gets no reply, and no reply is longer than its request.

Tickets are issued in periods of five minutes. A million reports end a period early, even if they're all
refused, and a phone whose unused ticket expires is told `unsure`. Each time, the log gets this line:
```
a flood of reports ended a ticket period early, so slow phones may be losing reports
```

## What's proved
Stet's prover has checked these for every input. It trusts Stet's libraries, as when the store says that a change
is saved whole or not at all, and it says nothing of work that stops at an internal error.
- **Counting is exact.** A batch of reports adds just their answers to the tallies for their own versions and
  flips. A running server gives each ticket's report to the store at most once, and says `counted` only after the
  store has confirmed it.
- **Only totals are saved.** The code that saves a batch isn't given a phone's address or ticket, and no tally has
  a flip under 10. If two visitors in a tally traded their answers to a question, it would be just the same.
- **What's counted stays.** No change lowers a count, alters the questions of a version that has reports, or alters
  an ended season. The open season has just what the ended ones don't.
- **The numbers follow the formulas below.** Each tally is corrected with its own flip, and a version that doesn't
  ask a question has no effect on its share.
- **Close results aren't called.** Two places are too close to call exactly when their ranges overlap. Use is called
  up or down only when its whole range is on that side of zero.
- **Hiding loses nothing.** It changes no tally, no other question's share, and none of an ended season's numbers.
- **Commands need a login.** None runs until the connection's token has been accepted.

`stet prove --list-claims` lists these in full, with the smaller rules that are proved too.

## What's only tested
- **What's left in memory and in the files** is tested by searching a real server. None of that is proved.
- **That the ranges hold 19 times in 20** is tested in simulated surveys. The logarithm in their formula is only
  tested too.
- **Reading and writing messages** is only tested. That includes passing each to the right code, refusing a wrong
  token, and laying out the tables. The proofs end at a verdict, a stored tally or a table's numbers.
- **Adding up a season's reports** is only tested, and the rule that it needs 100 to end relies on that.
- **That the parts work together** is tested through crashes, power failures, bad disks, floods, and phones and
  rangers acting at once. Those tests check that a confirmed report is kept, and that none counts twice.
- **Speed, and opening older data folders,** are tested on the built server.

## The formulas
- Each tally is corrected with its own flip probability p, and each of its reports weighs (1 - 2p)². So one report
  at flip 10 is worth 1,600 at flip 49. A share is the weighted mean of the corrected tallies, kept within 0 to 100%.
- A share's margin is √(ln(2L / 0.05) / 2W), where L is the table's number of rows and W is the reports' total weight.
  This is Hoeffding's bound. It's cautious, so it holds for a handful of reports too, and it widens as a table grows.
- A change is taken before the two shares are rounded or cut off at 0 and 100%, so it can differ from **after** less
  **before**. It's kept within 100 points.
- A change's margin is √(ln(2L / 0.05) × (1/Wa + 1/Wb) / 2), where Wa and Wb are the question's weights in the two
  seasons.
- Shares and changes are rounded to the nearest tenth, and **low** and **high** are rounded outwards.

## Working on the code
NOTES.md has the rules that must always hold. Before a change lands, `stet prove --thorough` and
`stet test --thorough --scripts` have to pass.

| Where | What's there |
|-|-|
| src/phones.stet | It receives reports and saves them in batches. src/scrubber.stet then clears addresses from memory |
| src/rangers.stet, src/commands.stet | They handle a ranger's connection and commands |
| src/state.stet, src/state/ | They hold what's stored, with a file each for publishing, counting, seasons, hiding and erasing |
| src/estimate.stet, src/change.stet | They work out the formulas above |
| src/scenes/ | These tests run the whole server on a simulated network, disk and clock |
| test/ | These scripts run the built server |
