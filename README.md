# Deniable Trail Survey
A server that estimates which park trails and guide pages are used, without getting a reliable answer
from anyone. Each phone flips some of its yes-or-no answers at random, and sends them over UDP. The
server keeps one tally for each questionnaire version and flip probability, corrects each for its
noise, and shows rangers the estimates, their ranges, and which places are too close to call.
They can also split the reports into seasons, see what changed from one to another, and hide a trail
that has closed.

## Try it
```sh
stet build
TOKEN=$(python3 -c 'import secrets; print(secrets.token_hex(16))')
RANGER_TOKENS=ann:$TOKEN tmp/main --phones 127.0.0.1:7001 --rangers 127.0.0.1:7000 --data data &
sleep 1

# Any program that sends lines over TCP will do for a ranger. This one only needs bash.
ranger() (
  exec 3<> /dev/tcp/127.0.0.1/7000
  printf 'login %s\n%s\nquit\n' "$TOKEN" "$*" >&3
  cat <&3
)

ranger publish 1 trail:rim trail:falls page:bears
ranger publish 2 trail:rim trail:falls trail:cave page:bears
demo/phone.py 127.0.0.1:7001 1 25 3000 70 30 50     # 3,000 visitors who flip 25% of their answers
demo/phone.py 127.0.0.1:7001 2 10 1000 70 30 27 50  # 1,000 who flip 10%, and whose guide has the cave
ranger usage trails

ranger begin summer                                 # The season named first ends
demo/phone.py 127.0.0.1:7001 1 10 3000 50 31 50     # Fewer walk the rim, and no guide has the cave
ranger compare trails first summer
kill %1
```
The first table will be close to this:
```
place  trail  used by    low   high  reports  too close to call with
    1  rim      70.5%  66.3%  74.7%     4000  none
    2  falls    31.4%  27.2%  35.6%     4000  3
    3  cave     30.6%  24.5%  36.8%     1000  2
```
- **used by** is the share of visitors who used it, among those whose guide asked. **reports** is how
  many of those reported.
- Each tally is corrected with its own flip probability p, and each of its reports weighs (1 - 2p)².
  So one at flip 10 is worth 1,600 at flip 49. The share is the weighted mean, and its margin is
  √(ln(2L / 0.05) / 2W), where L is the table's length and W is the reports' total weight.
- That assumes that visitors who flip more go to the same places as the rest. If they don't, the share
  leans towards those who flip less, and its range doesn't allow for that.
- At least 19 times in 20, *every* range in a table holds its true share. The ranges are cautious
  (Hoeffding's bound), so they hold for a handful of reports too, and they widen with the table's length.
- Two places are too close to call when their ranges overlap.
- The ranges assume honest phones, and that those who report are typical. They can't allow for a
  trail whose walkers never find a signal, or for one version's visitors differing from another's.

## Seasons
One season is always open, and the first is named `first`. A data folder from before there were seasons
has all its reports in that one. A report belongs to the season that's open when it's counted, so **a
phone that finds a signal late is counted in the later season.** Versions belong to no season.

The comparison above will be close to this:
```
trail  before  after  change    low   high  call
cave    30.6%      -       -      -      -  unknown
falls   31.4%  31.0%    -0.4   -5.9   +5.1  too-close
rim     70.5%  50.0%   -20.5  -26.0  -15.0  down
```
- There's a row for each question in either season's table, by name. An ended season's table has only
  the questions with reports in it, and the open season's has every published one. Hiding, below, takes
  rows out.
- **change** is the second season's share less the first's, in points. It's taken before they're rounded
  or cut off at 0 and 100%, so it can differ from **after** less **before**. It's kept within 100 points.
- Its margin is √(ln(2L / 0.05) × (1/Wa + 1/Wb) / 2), where L is the number of rows, and Wa and Wb are the
  question's weights in the two seasons. **low** and **high** are rounded outwards.
- The **call** is `up` if **low** is above zero, `down` if **high** is below it, and otherwise `too-close`.
  It's `unknown` if either season has no reports about the question.
- `compare` leans as a share does, towards those who flip less. So if visitors choose their own flip, it can
  call a change that didn't happen. **Have the guide set the flip.**

Every batch of reports rewrites the whole store, so verdicts slow down as seasons add to it. With 120
seasons, each with three versions of 100 questions at five flips, a verdict takes about 0.2 s and a table
up to 0.4 s. A season that uses every version, question and flip there's room for adds 4 MB on disk and
35 MB of memory. With 40 of those, a verdict or a table takes 1 to 4 s.

## Hiding a closed trail
After `hide trail:mill`, the mill has no row in `usage` or `compare`. The places, the too-close column and
L come from the rows that are left, so their ranges get a little narrower. It stays hidden, whatever is
published, until `show trail:mill`.
- **An ended season's tables never change, so they keep every row.** That's `usage` for an ended season,
  and `compare` for two ended ones. A comparison with the open season leaves hidden questions out.
- Phones notice nothing. Their answers about a hidden question are still counted, and `versions` and
  `tallies` still give it.

## The rangers' protocol (TCP)
Each command is a line. The reply is `ok N` and then N lines, or `error` and the reason. The connection
isn't encrypted, so keep this port on a private network.

| Command | What it does |
|-|-|
| `login TOKEN` | Comes first. `RANGER_TOKENS` has `name:token` pairs, separated by commas |
| `publish VERSION QUESTION...` | Sets a version's questions, in the order that phones answer them. Each is `trail:NAME` or `page:NAME`, and is the same question in every version that has it. They can be corrected until the version's first report |
| `versions` | Lists each version and its questions |
| `begin NAME` | Ends the open season and opens a new one. If the open one has no reports it's just renamed, and if it's already named NAME nothing changes. It's refused if the open one has 1 to 99 reports, or NAME has ended. **Check the spelling,** since a season's first report fixes its name for good |
| `seasons` | Lists them oldest first, as in `spring reports 3000 ended` and `summer reports 0 open` |
| `tallies VERSION [SEASON]` | Lists its uncorrected tallies, as in `flip 25 reports 3 yeses 2 0 1`, for one season or all together |
| `usage trails [SEASON]`, `usage pages [SEASON]` | Shows the first table above, for one season or all together |
| `compare trails A B`, `compare pages A B` | Shows what changed from season A to season B, whichever came first |
| `hide QUESTION`, `show QUESTION` | Hides a question, written as for `publish`, or brings it back. If it's already so, nothing changes. Both refuse one that's neither hidden nor asked by any version |
| `hidden` | Lists the hidden questions, as in `trail:mill`: pages and then trails, each by name |
| `quit` | Closes the connection |

**Check `versions` before a guide goes out.** A version's first report fixes its questions for good, even
if they're wrong, and phones whose guide has another number of questions then forget their reports.

A version is a number from 0 to 4294967295, and a name is 1 to 64 of `a-z`, `0-9` and `-`. There's room
for 200 versions, 500 questions in each, 2,000 different questions in all (hidden or not), and 120
seasons. Up to 2,000 questions can be hidden.

## The phones' protocol (UDP)
demo/phone.py is a working client. Each message is one datagram of text, of up to 1,200 bytes.

`--phones` needs the exact address that phones send to, which is a full IP address or `localhost`. On
every address, such as `0.0.0.0`, `::` or an empty host, Stet's runtime would keep recent senders'
addresses in memory. So the server refuses to start with one, and exits with status 2.

1. Flip each answer independently, with a chance of FLIP percent, which is a whole number from 10 to
   49. Do this once for a visit, and keep only the result.
2. When there's a signal, send `hello`, padded with spaces to 48 bytes. The reply is `ticket TICKET`.
   A ticket is good for at least five minutes, unless the server restarts or a million other reports
   come first.
3. Send `report TICKET VERSION FLIP ANSWERS`, where ANSWERS has a `y` or an `n` for each of the
   version's questions. Repeat it, with the same ticket, until the reply `TICKET VERDICT` comes.

| Verdict | What it means | What the phone does |
|-|-|-|
| `counted` | It's in the tally, on disk | Forgets the report |
| `unsure` | It may or may not have been counted | Forgets it, as it does if no reply ever comes |
| `unsaved` | The server couldn't save it | Tries later, with a new ticket |
| `unpublished` | The server doesn't know the version, or it has the wrong number of answers for a version that has no reports yet | Tries later, with a new ticket |
| `mismatched` | It has the wrong number of answers for a version that has reports | Forgets it |
| `reliable`, `invalid` | It has a FLIP under 10, or another fault | Forgets it |

Anything else gets no reply. Flipping makes each answer deniable, but many answers together still say
something about a route, and they travel unencrypted. So a long questionnaire calls for a higher FLIP.

Tickets are issued in periods of five minutes. A million reports end a period early, even if they're all
refused, and a phone whose unused ticket expires is told `unsure`. Each time, the log gets this line:
```
a flood of reports ended a ticket period early, so slow phones may be losing reports
```

## What stays in memory
A second after a datagram has been answered or dropped, neither its answers nor its sender's address is in
the server's memory, whatever its verdict, and whether or not more traffic comes. A plain `stet build` does
this, as does a release. These do stay:
- **The very latest sender's address,** until the server reads the next datagram, and for up to 200 ms more.
  It reads none while it's saving a batch.
- **A tally of one report,** which is that visitor's randomized answers, until it has a second. An ended
  season keeps one for good.
- **The tallies that a ranger's command began with,** until its reply has been sent or its connection
  closes. Taking them from the latest ones gives the answers that were counted meanwhile, as reading
  `tallies` twice does.

The server can't wipe the operating system's network buffers, or pages that have been swapped out, so turn
swap off or encrypt it. To make Stet's runtime forget whom it last replied to, the server tries a reply that's
too long to send, twice in each batch. A trace of its system calls shows those failing, and nothing is sent.

## What's proved
These hold for every input, unless the code panics first. They take the store's word that a change is
saved whole or not at all, and the libraries' word for what they do. They don't cover these:
- **Nothing is proved about what's left in memory, or about the bytes in the store's files.** Both are
  only tested.
- Reading a datagram or a command, passing it to the right code, and writing the reply as text are only
  tested. The proofs end at the verdict, the stored rows or a table's numbers.
- A `publish`, `begin`, `hide` or `show` that the rules below allow can still fail to be saved. The ranger
  is then told to repeat it, and unlike a refusal, it may have taken effect.

**Counting**
- A batch adds exactly its reports' answers to the tallies for their own versions and flip
  probabilities, and changes no other. A report is counted just when its version is published and has
  that many questions.
- A report with the wrong number of answers is `mismatched` if its version had reports before the batch,
  and `unpublished` if it still has none after it. It's never `mismatched` while a correction could make
  it fit.
- A report joins a batch just when its ticket is good and no copy of it is waiting. No ticket's report
  goes to the store twice. A used ticket never becomes usable again.
- Each ticket in a batch gets its own report's verdict, which is addressed to the phone that sent it.
  `counted` is only said once the store has confirmed it, and `unsaved` only if the batch wasn't given
  to the store, or the store says that nothing was saved.
- A new ticket is good, unless its random number is already used. Tickets are issued in periods, and a
  ticket lasts through the period after its own. That's at least five minutes, unless a flood of reports
  cuts it short. That a flood means a million reports isn't proved.
- Each period that ends before its five minutes writes one line to the log, and no other period writes
  any. The line's words are only tested.
- A ticket from another run of the server is never usable. Runs are told apart by 64 random bits.

**What's stored**
- No change to the store lowers a count, or alters the questions of a version that has reports. The
  server also checks this on every change, and saves nothing if it fails.
- A list of questions is published just when it repeats what the version has, or else the version has
  no reports and there's room. A refusal changes nothing, and no other version is ever affected.
- No tally can have a flip probability under 10%.
- If two visitors in one tally trade their answers to a question, the stored tally is just the same.
  A tally with one report is still that visitor's randomized answers.
- The code that handles phones can write to the store only through two functions, and neither takes an
  address or a ticket. It writes to the log only in functions that aren't given a report either.
- The server listens for phones only on `localhost` or an exact address, and `--phones` accepts any of
  those. That the runtime then keeps no list of senders is its own word.
- After saving a batch, the server asks for earlier tallies to be erased before it confirms a report.
  It saves no other batch until the store says that they have been.

**What rangers read**
- A question's share is the mean of its tallies, each corrected and weighted with its own flip
  probability. It's brought within 0 to 100%, to the nearest 0.1%. That correction turns the expected
  number of yeses back into the true count.
- Each end of the range is the first 0.1% that Hoeffding's formula rules out for the reports' total
  weight, or else 0 or 100%. The logarithm in that formula is only tested.
- A further report never increases a question's margin, before that's rounded or cut off at 0 and 100%.
- A version that doesn't ask a question adds nothing to its share, its range or its number of reports.
- A ranking has each trail or page once, apart from those that hiding leaves out, with its own estimate
  from every stored version (unless a season is named), and with the highest share first. One is
  unranked just when it has no reports.
- Two places are too close to call exactly when their ranges overlap. So if the true shares are in
  their ranges, every other call is right. Joining places into runs, such as 2-5, loses and adds none.
- A command runs only on a connection whose token the library has accepted.

**Seasons**
- The open season and the ended ones add up to each count of each version. Counting a report changes no
  ended season, and one that ends keeps just what it had, so the next begins with nothing. That the ended
  seasons never have more than the whole is checked whenever the open one is read.
- No change to the store alters an ended season, or ends one with fewer than 100 reports. The server also
  checks both on every change. After publishing, counting, hiding, showing or beginning a season, an
  ended one gives the same tallies, and its tables are made from the same questions and counts.
- `begin` is accepted just when it repeats the open season's name, or else the name hasn't ended and the
  open season is empty, or has 100 reports and isn't the 120th. A refusal changes nothing. Adding up a
  season's number of reports, here and above, is only tested.
- A season's table is made from its own tallies, and a comparison from those of the two that were named.
  It has each question of either table once, apart from those that hiding leaves out, with the shares
  that those tables show.
- A change, and each end of its range, follow the formula and the rounding above, with the same
  only-tested logarithm. Use is called up or down just when its whole range is on that side of zero, and
  then the unrounded shares differ by at least the margin.
- A call is `unknown` just when a season has no reports about the question, and always if it didn't ask.

**Hiding**
- Hiding or showing a question changes nothing that's stored but whether that one is hidden, and a report
  is counted the same whatever is hidden. Publishing, counting and beginning a season hide and show nothing.
- `hide` and `show` are refused only for a question that's neither hidden nor asked by any version, or for
  hiding a 2,001st, and those are always refused. A refusal changes nothing, and nor does asking for what's
  already so.
- A table that's only of ended seasons keeps its hidden questions. Any other leaves out just those that are
  hidden at the time, and its ranges allow for the number of rows that are left.
- A question's share and its number of reports come from its own tallies alone, whatever else is hidden.

## What's only tested
- That the ranges hold 19 times in 20, in simulated surveys. Hoeffding's bound itself isn't proved
  here. Its logarithm is tested for every length of table, and estimates are compared with the
  textbook's formulas.
- The same of a change's range.
- That seasons work as a whole: through crashes and a bad disk, with reports and rangers acting at once,
  against a plain list of reports for each, and on a data folder from before there were seasons.
- That an ended season's table has no question without reports, the order of seasons and of a
  comparison's rows, and that a verdict and each table come within a second with the 120 seasons above.
- That hiding works as a whole: through crashes and a bad disk, with rangers and a report acting at once,
  on an older data folder, and with 2,000 hidden. Once all are shown again, the tables read just as on a
  server that never hid any. The list that `hidden` gives, and its order, are only tested too.
- That further reports move a share no further than what they say is worth.
- That the parts work together: every datagram that's received is handled, a command reaches the right
  code, and a report counts at most once and a confirmed one is kept. That's tested through crashes,
  power failures, a bad disk, a full batch and the end of a ticket's period, and against a plain list
  of reports.
- That the store's files have only the latest tallies once a report is confirmed. If the disk is
  failing, the ones from just before the last batch stay until it recovers. Freed disk blocks aren't
  wiped, so encrypt the disk.
- That the built server's memory has no answers, no earlier tally and no address but the latest. It's
  searched after random runs of every kind of datagram, large batches and a flood, and with a slow or failing
  disk and a slow network. That depends on how a build lays out memory, and `stet test --scripts` tries only a
  development build. So with each new version of Stet or kind of machine, try your own, from an empty folder:
  `for script in $PROJECT/test/memory*.py; do PROGRAM=$PROJECT/tmp/main PORT=7100 $script; done`.
- Reading and writing both protocols, which includes refusing a repeated question or a FLIP under 10
  with the right words, and that no UDP reply is longer than its request.
- That the table's text reads back as its ranking, and that ties go by name.
- That a refused `--phones` exits with status 2 and the reason, before the data folder is touched.
- That the wrong words after a command don't close the connection.
- That a wrong token is refused, and that a flood of reports doesn't grow the list of used tickets
  without limit.
