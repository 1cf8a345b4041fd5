# What's Still on Board

A satellite records observations all day, but it can send them to the ground only during brief
*contacts*. Some contacts are missed, some acknowledgments are lost, and storage fills up meanwhile. So
the recorder's choices of what to send, resend and erase decide which observations survive, and mission
controllers need to know what they would gain and lose by changing those choices.

This program, `onboard`, tells them. You give it a *mission*, which is a schedule of observations and
contacts. It runs the mission on two versions of the recorder: the *old* one, which is mission control's
C model in legacy/, and a *new* one, which records through the same model but makes those choices in
Stet. An observation is stored as a number of *blocks*, and it's *home* once the ground has acknowledged
them all. The report names each observation that only one version gets home, or gets home on time.

## Running it
You need Stet and a C compiler. These commands build the program as tmp/main, and run a short mission:

```sh
stet build
tmp/main <<END
area science 4
observe coast science 4
contact north 4 lose 1
observe storm science 3
contact south 4
END
```

The satellite has room for four blocks, and `coast` fills it. All four are sent at the contact `north`,
but the first one's acknowledgment is lost. Then `storm` needs three blocks of room. The report is:

```text
Only the new version gets home:
observation  kind     blocks  in the old version
coast        routine       4  3 delivered, 1 lost (overwritten)

Only the old version gets home: nothing

Totals                       old  new
observations made              2    2
  home                         1    2
protected observations made    0    0
  home                         0    0
blocks recorded                7    7
  delivered                    6    7
  still waiting                0    0
  lost (overwritten)           1    0
  lost (no room)               0    0
blocks sent                    8    8
  already delivered            1    0
```

A block is *delivered* once it's acknowledged. The old version can't erase past the block that wasn't,
so `storm` overwrites that one. The new version erases the three delivered blocks, and has room to keep
the missing one until `south`.

To read a mission from a file, name it, as in `tmp/main missions/solar-storm.txt`. Each of these options
adds a table to the report:

- `--observations` shows what became of every observation's blocks.
- `--contacts` shows what each version sent in every contact.
- `--timing` shows when every observation was due, and when it got home (see Deadlines).

It exits with 0 after a report, 1 for a mistake in the mission, 2 for a wrong option or a file that
can't be read, 3 if output was lost, and 4 if a version broke a rule or the C model was refused memory.
A closed pipe, as after `| head`, ends it quietly with 141. A crash in the C model ends it with 101.

### Moving or renaming the program
The program loads the C model from a folder beside it, which has the program's own name followed by
`.foreign`. Without that folder, it exits with 2. So move or rename the two together:

    mkdir -p ~/bin
    cp tmp/main ~/bin/onboard
    cp -R tmp/main.foreign/. ~/bin/onboard.foreign

A symbolic link to the program also works, under any name.

## A mission
Each line is one of these, and they happen in order. A word that starts with `#` begins a comment.

| Line | Meaning |
|-|-|
| `area NAME BLOCKS` | A circular storage area of that size. |
| `resize AREA BLOCKS` | From this line on, the area has that size (see Resizing). |
| `observe NAME AREA BLOCKS` | An observation is recorded there. It's *routine*, unless you add `protected`, which keeps its blocks from being overwritten before they're delivered. |
| `observe NAME AREA BLOCKS within 3` | It's due at the third contact after this line. `protected` may come before or after `within 3`. |
| `contact NAME CAPACITY` | A ground contact, with that many slots. Each slot carries one block. |
| `contact NAME CAPACITY lose 1 4-6` | The acknowledgments for slots 1, 4, 5 and 6 are lost. |
| `contact NAME CAPACITY missed` | The satellite transmits, but nothing is acknowledged. |

A name can't have a control character, a direction mark, or one of the invisible characters U+00AD,
U+200B, U+2060 and U+FEFF. A comment may have those four, and a mission may begin with a byte order
mark. Names are compared byte by byte, so others that only look alike are different.

## The two versions
In both versions, a full area overwrites its oldest block. If that block is protected, the incoming
block is lost for lack of room instead. A block that's on board and not yet delivered is *waiting*.

| | Old | New |
|-|-|-|
| Sends | The areas in the order they're declared, each from its oldest block. | Protected observations first, and within each kind the urgent ones (see Deadlines). Then those that have lost no block, then those with the fewest blocks left to send, then the oldest. |
| Resends | Everything from an area's first lost acknowledgment onward. | Only unacknowledged blocks. |
| Erases | Each area up to its first lost acknowledgment. | Every acknowledged block, at once. |

The new version doesn't always win. In missions/solar-storm.txt, it keeps putting off the large
`coastline` for smaller observations, until part of it is overwritten.

## Resizing
An area that has been declared may be resized any number of times, to between 1 and 4,294,967,295
blocks. If what it holds fits, all of it stays, in order. New room can be used at once, but a block
that was lost stays lost. A resize isn't a contact, so it moves no deadline.

If the area holds more, its oldest blocks are overwritten, just until the rest fit. One that was
waiting is `lost (overwritten)`, and one that was delivered stays delivered. Each version goes by what
it holds itself, so the same line can cost them different blocks. Here only the old one loses a block:

    printf 'area a 6\nobserve x a 4\ncontact north 4 lose 1\nobserve y a 2\nresize a 3\ncontact south 3\n' | tmp/main

A protected block that hasn't been delivered is never overwritten, so a resize passes over it and
takes the next oldest. If such blocks alone exceed the new size, the area keeps them all, and refuses
new blocks until there's room within its size. The mission goes on, and a section just before the
totals says so:

    printf 'area a 5\nobserve fault a 5 protected\nresize a 1\ncontact north 5\n' | tmp/main

```text
Protected blocks keep an area over its size:
area  line  size  old holds  new holds
a        3     1          5          5
```

It has a row for each resize after which the area holds more than its new size in either version, even
if it already did. The last two columns count all that the area holds just after that line.

## Deadlines
Contacts are numbered from 1, including missed ones and those of capacity 0. An observation with
`within N` is *due* at the Nth contact after its line, even if the mission ends sooner. N runs from 1
to 4,294,967,295.

The old version ignores deadlines. The new one sends each kind's *urgent* observations first: earliest
due, then fewest blocks left, then oldest. An observation with a deadline is urgent unless it has lost
a block, or its due contact is past, or this is its due contact and its waiting blocks won't all fit in
the slots left when its turn comes.

When the mission ends, each observation has one *standing* in each version:

| | With a deadline | Without |
|-|-|-|
| Home | `on time at contact 3 (polar)` or `late at contact 3 (polar)` | `home at contact 3 (polar)` |
| Has lost a block | `lost` | `lost` |
| Otherwise | `overdue` if its due contact has happened, else `not yet due` | `waiting` |

That contact is the first by whose end every block had been acknowledged. If any observation has a
deadline, the totals count those by their standing, and two more sections come before them:

    printf 'area a 9\nobserve survey a 3\nobserve flood a 5 within 1\ncontact north 5\ncontact south 5\n' | tmp/main

```text
Only the new version is on time:
observation  kind     due  in the old version
flood        routine    1  late at contact 2 (south)

Only the old version is on time: nothing
```

## What's proved, checked and tested
Each version keeps a *ledger* of what became of every block, and the report is drawn from it. The ledger
refuses an entry that would break a rule. An *audit* compares it with the C model's list of what's on
board, and takes that list at its word.

The proofs cover the Stet code between the mission as it was read and the outcomes that the report is
given. Nothing is proved about the C model, the reading of a mission's text or the writing of the
report's. The proofs hold whatever the C model answers, but they're about runs that finish, so they don't
show that one does. These are the promises, and what each one rests on.

### A block counts as delivered only after it's acknowledged
It's proved that:
- A block ends up delivered just if one of the mission's contacts carried it in an acknowledged slot.
- Each contact loses just the acknowledgments that its line says.
- A block that's delivered or lost stays so.

### No protected block is overwritten before delivery, and no block is erased before then
For recording and for the old version's erasing, this is **checked on every run**: the C model says what
it overwrote and erased, and the run stops if that breaks the rule. A protected block can still be lost
for lack of room, since then it's never stored. It's proved that:
- The ledger refuses just these entries: storing more than was observed, using a block that isn't on
  board, overwriting a protected block or erasing any block before delivery, and sending over the
  capacity.
- In the ledger, a stored block is lost only by an overwrite while it's waiting, and never if it's
  protected.
- The new version erases only delivered blocks, and each in the contact that delivers it.
- A resize overwrites an area's blocks in the order that the C model lists them, and stops once the rest
  fit. So it loses nothing if they all fit.
- A resize passes over just the protected blocks that are waiting, even if they don't fit.
- The C model is told to drop just the blocks that a resize overwrites. The ledger changes for no other
  block, and no delivery is undone.

### No contact exceeds its capacity
This is proved of the new version's choices. The old version's are **checked on every run**, and it's
proved that a run doesn't finish unless each contact kept to its own capacity.

### Every recorded block is accounted for
That the C model holds just the blocks that the ledger says is **checked on every run**, by audits. It's
proved that:
- The ledger ends with one account for each observation, with that observation's size and protection.
- For each observation and in total, every recorded block is counted once, under its own heading.
- An entry changes only the blocks that it names, and one that's refused changes nothing.
- The ledger is given what the C model says that it stored and overwrote, and what each version sends.
- The C model is audited before either version chooses what to send, and again at the end. An audit
  passes exactly when the model lists the blocks that the ledger has on board, once each.
- If either version fails a check, or the C model says that it's out of memory, there's no report, and
  the exit code is 4.

### The comparison is fair, and its lists are exact
It's proved that:
- Both versions run the same mission, and their outcomes reach the report without being swapped.
- The ledger is given each observation and each contact once, in the mission's order.
- The C model is given the mission's areas, and then each observation and each resize in its turn, with
  that line's size and an area that exists.
- The observations picked as home, or as on time, in only one version are exactly those.
- Each observation is due at the contact that its line says. It's on time just if all its blocks were
  carried in acknowledged slots of that contact or earlier ones.
- An observation's home contact is the one that delivered its last block, and a resend doesn't move it.
- Each observation has the standing that the table under Deadlines gives it. Of the totals by standing,
  it's only proved that the five counts add up to the number of observations with a deadline.
- Each resize is noted with what its area then holds: all that the C model listed, less what it was told
  to drop. If that's over the new size, all of it is protected and undelivered.
- The resizes picked as overfull are exactly those noted as over their size in either version.
- Each of those lists is in the mission's order, and has nothing twice.

### The new version sends what this page says
It's proved that:
- It chooses from the ledger so far, the audited list of what's on board and the contact's capacity.
- It sends only waiting blocks, and none twice in a contact.
- It leaves no slot empty while a block waits, and sends no routine block while leaving a protected one.
- It picks and orders observations just as the table of versions and the rule for urgency say.
- If a contact has room for every waiting block that's protected or due then, it sends all that's due
  then, apart from observations that have lost a block.

### What's only tested
- The C model is tested for which blocks recording overwrites or turns away, and for the old version's
  choices. Tests also show that it passes the checks above, and that an area holds no more than its size,
  apart from protected blocks that a resize had to keep.
- For a resize, tests show that the C model lists just the area's own blocks, oldest first, keeps the
  rest in order, and leaves the other areas alone.
- Tests under several caps show that the C model says so when it's refused memory, and takes none for
  room that's never used. Other tests time long missions.
- Reading a mission is only tested, including its names and line numbers.
- Writing the report is only tested, including that each proved count, name and standing is printed under
  the right heading and version. So are its counts of observations, its figures for blocks sent, and all
  that `--contacts` shows.
- It's only tested that the new version sends each observation's own blocks oldest first.
- To test that deadlines change nothing that the old version does, missions are run with and without them.
- To test that neither version sees what's coming, missions are cut short after each line, and each
  contact's losses are changed. What was sent up to there has to stay the same.

The whole report, with every option, is compared with a plain model's on generated missions, with and
without their deadlines or their resizes. Those have any number of areas, declared and resized
anywhere, sizes, capacities and deadlines up to 300, and overlapping ranges of lost slots. That
comparison ignores spacing, so the columns are checked only on the sample mission and some two dozen
short ones.

To run all the proofs and tests, use `stet prove --thorough` and then `stet test --thorough --scripts`.

## Time
A backlog of 7.5 million blocks and 5,000 contacts, with a million blocks on board, takes about
3 seconds and 22 MB. Time grows with the mission's lines and the blocks that it records and sends.
Since all that's on board is audited at each contact, and the new version ranks it, time also grows
with the contacts multiplied by each of these:

- **The spans on board.** A *span* is neighboring blocks of one observation, so an observation is one
  span until lost acknowledgments leave gaps in it. That backlog has about 700. With 20,000, it takes
  20 to 30 seconds.
- **The blocks on board,** at about 0.1 ms a contact for each million.
- **The areas,** even empty ones: 20,000 areas and 20,000 contacts take about 4 seconds.

A resize reads all that its own area holds, which takes 1 or 2 ms for a million blocks. A table's rows
are all padded to its longest name.

## Memory
Room that's never used takes no memory. Each block recorded takes 2 bytes, even one that's lost at once.
So the largest observation takes nearly 9 GB, and slow/largest_observation.sh runs it.

A block on board costs no more than those 2 bytes, so `area a 50000000`, `observe x a 50000000` and
`contact north 1` take about 100 MB in all. But while a contact carries it, or its area is resized, it
costs about 18: sending those 50 million at once takes 900 MB, and shrinking 100 million to one takes
1.8 GB. Each span on board also needs up to 100 bytes in the C model's process.

`STET_FOREIGN_MB=200` caps that process at 200 MB. If the model is refused memory, or the room to pass
a list safely, the program exits with 4, no report and one line about memory. That has three limits:

- If the system kills a process for using too much memory, the program can't tell why. There's no
  report, and if it was the C model's process, it looks like a crash, with 101 and a stack trace.
- A cap below about 17 MB keeps that process from starting, and Stet reports that in its own words.
- If the rest of the program is refused memory, Stet ends it with 102.

There's also a known fault. Very rarely, a run under a tight cap ends with 101, because Stet couldn't
start another thread in the C model's process. Run it again, or raise the cap.
