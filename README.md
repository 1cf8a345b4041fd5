# What's Still on Board

`onboard` runs one mission on two versions of a satellite's recorder, and names each observation that
only one of them gets home, or gets home on time. Both record through mission control's older C model,
in legacy/. The old version also leaves playback and erasing to that model, and the new one decides
them in Stet.

## Running it
Building needs a C compiler. Keep the folder main.foreign beside the program.

    stet build
    tmp/main missions/solar-storm.txt

```text
Only the new version gets home:
observation  kind       blocks  in the old version
battery-1    routine         2  2 lost (overwritten)
cloud-tops   routine         2  1 delivered, 1 lost (overwritten)
battery-2    routine         2  2 lost (overwritten)
wildfire     routine         3  1 waiting, 2 lost (no room)
wheel-fault  protected       3  3 waiting
battery-3    routine         2  1 waiting, 1 lost (no room)

Only the old version gets home:
observation  kind     blocks  in the new version
coastline    routine       7  2 delivered, 2 waiting, 3 lost (overwritten)

Totals                       old  new
observations made             11   11
  home                         4    9
protected observations made    3    3
  home                         2    3
blocks recorded               38   38
  delivered                   21   29
  still waiting                8    6
  lost (overwritten)           5    3
  lost (no room)               4    0
blocks sent                   40   40
  already delivered           13    0
```

`--observations` adds what became of every observation's blocks, `--contacts` adds what each version
sent in every contact, and `--timing` adds every observation's due contact and standings (see
Deadlines). With no file, the mission is read from standard input:

    printf 'area a 4\nobserve x a 4\ncontact north 4 lose 1\ncontact south 2\n' | tmp/main --contacts

It exits with 0 after a report, 1 for a mistake in the mission, 2 for a wrong option or a file that
can't be read, 3 if output was lost, and 4 if a version broke a rule or the C model was refused memory.
A closed pipe, as after `| head`, ends it quietly with 141. A crash in the C model ends it with 101.

## A mission
Each line is one of these, and they happen in order. A word that starts with `#` begins a comment.

| Line | Meaning |
|-|-|
| `area NAME BLOCKS` | A circular storage area of that size. |
| `resize AREA BLOCKS` | From this line on, the area has that size (see Resizing). |
| `observe NAME AREA BLOCKS` | An observation is recorded there. Add `protected` to protect it. |
| `observe NAME AREA BLOCKS within 3` | It's due at the third contact after this line. `protected` may come before or after `within 3`. |
| `contact NAME CAPACITY` | A ground contact, with that many slots. Each slot carries one block. |
| `contact NAME CAPACITY lose 1 4-6` | The acknowledgments for slots 1, 4, 5 and 6 are lost. |
| `contact NAME CAPACITY missed` | The satellite transmits, but nothing is acknowledged. |

A name can't have a control character, a direction mark, or one of the invisible characters U+00AD,
U+200B, U+2060 and U+FEFF. A comment may have those four, and a mission may begin with a byte order
mark. Names are compared byte by byte, so others that only look alike are different.

## The two versions
An observation is *home* when all of its blocks have been acknowledged. In both versions, a full area
overwrites its oldest block. If that block is protected, the new one is lost for lack of room instead.

| | Old | New |
|-|-|-|
| Sends | The areas in the order they're declared, each from its oldest block. | Protected observations first, and within each kind the urgent ones (see Deadlines). Then those that have lost no block, then those with the fewest blocks left to send, then the oldest. |
| Resends | Everything from an area's first lost acknowledgment onward. | Only unacknowledged blocks. |
| Erases | Each area up to its first lost acknowledgment. | Every acknowledged block, at once. |

The new version doesn't always win. Above, it keeps putting off the large `coastline` for smaller
observations, until part of it is overwritten.

## Resizing
An area that has been declared may be resized any number of times, to between 1 and 4,294,967,295
blocks. If what it holds fits, all of it stays, in order. New room can be used at once, but a block
that was lost stays lost. A resize isn't a contact, so it moves no deadline.

If the area holds more, its oldest blocks are overwritten, just until the rest fit. One that was
waiting is `lost (overwritten)`, and one that was delivered stays delivered. Each version goes by what
it holds itself, so the same line can cost them different blocks. Here only the old one loses a block:

    printf 'area a 6\nobserve x a 4\ncontact north 4 lose 1\nobserve y a 2\nresize a 3\ncontact south 3\n' | tmp/main

A protected block that hasn't been delivered is never overwritten, so a resize passes over it and
takes the next oldest. If such blocks alone exceed the new size, the area keeps them all, and refuses
new blocks until there's room within its size. The mission goes on, and a section just before the
totals says so:

    printf 'area a 5\nobserve fault a 5 protected\nresize a 1\ncontact north 5\n' | tmp/main

```text
Protected blocks keep an area over its size:
area  line  size  old holds  new holds
a        3     1          5          5
```

It has a row for each resize after which the area holds more than its new size in either version, even
if it already did. The last two columns count all that the area holds just after that line.

## Deadlines
Contacts are numbered from 1, including missed ones and those of capacity 0. An observation with
`within N` is *due* at the Nth contact after its line, even if the mission ends sooner. N runs from 1
to 4,294,967,295.

The old version ignores deadlines. The new one sends each kind's *urgent* observations first: earliest
due, then fewest blocks left, then oldest. An observation with a deadline is urgent unless it has lost
a block, or its due contact is past, or this is its due contact and its waiting blocks won't all fit in
the slots left when its turn comes.

When the mission ends, each observation has one *standing* in each version:

| | With a deadline | Without |
|-|-|-|
| Home | `on time at contact 3 (polar)` or `late at contact 3 (polar)` | `home at contact 3 (polar)` |
| Has lost a block | `lost` | `lost` |
| Otherwise | `overdue` if its due contact has happened, else `not yet due` | `waiting` |

That contact is the first by whose end every block had been acknowledged. If any observation has a
deadline, the totals count those by their standing, and two more sections come before them:

    printf 'area a 9\nobserve survey a 3\nobserve flood a 5 within 1\ncontact north 5\ncontact south 5\n' | tmp/main

```text
Only the new version is on time:
observation  kind     due  in the old version
flood        routine    1  late at contact 2 (south)

Only the old version is on time: nothing
```

## What's proved, checked and tested
The proofs stop at the C model, at the mission's text and at the report's text. They hold whatever the
C model answers, but they're about runs that finish, so they don't show that one does.

Each version keeps a *ledger* of what became of every block, and the report is drawn from it. An
*audit* compares the ledger with the C model's list of what's on board.

**Proved** of the ledger:
- A block becomes delivered exactly when it's sent in a slot whose acknowledgment arrives. One that's
  delivered or lost stays so.
- An entry changes only the blocks that it names, and one that's refused changes nothing.
- A stored block is lost only by an overwrite while it's waiting, and never if it's protected.
  A protected block can still be lost for lack of room, since then it's never stored.
- It refuses just these entries: storing more than was observed, using a block that isn't on board,
  overwriting a protected block or erasing any block before delivery, and sending over the capacity.
- For each observation and in total, every recorded block is counted once, under its own heading.
- The audit passes exactly when the C model lists the blocks that the ledger has on board, once each.
- The observations picked as home, or as on time, in only one version are exactly those, and each is
  picked once, in the mission's order.
- Each observation has the standing that the table under Deadlines gives it. The totals count each one
  with a deadline under its standing, but it's only proved that the five counts add up to their number.
- An observation's home contact is the one that delivered its last block, and a resend doesn't move it.

**Proved** of a run, from the mission as it was read to the outcomes that the report is given:
- Both versions run the same mission, and their outcomes aren't swapped. If either breaks a rule, or the
  C model says that it's out of memory, there's no report, and the exit code is 4.
- The ledger is given each observation and each contact once, in the mission's order. It ends with one
  account for each observation, with that observation's size and protection.
- The C model is given the mission's areas, and each observation in its turn, for an area that exists.
  The ledger is given what the model says that it stored and overwrote, and what each version sends.
- The C model is given each resize in its turn, with that line's area and size.
- A resize overwrites an area's blocks in the order that the C model lists them, and stops once the rest
  fit. So it loses nothing if they all fit.
- A resize passes over just the protected blocks that are waiting. They all stay, even if they don't fit.
- The C model is told to drop just the blocks that a resize overwrites. The ledger changes for no other
  block, and no delivery is undone.
- Each resize is noted with what its area then holds: all that the C model listed, less what it was told
  to drop. If that's over the new size, all of it is protected and undelivered.
- The resizes picked as overfull are exactly those noted as over their size in either version, and
  each is picked once, in the mission's order.
- A block ends up delivered just if one of the mission's contacts carried it in an acknowledged slot.
- Each observation is due at the contact that its line says. It's on time just if all its blocks were
  carried in acknowledged slots of that contact or earlier ones.
- Each contact keeps to its own capacity, and loses just the acknowledgments that its line says.
- The C model is audited before either version chooses what to send, and again at the end.

**Proved** of the new version's decisions:
- It chooses from the ledger so far, the audited list of what's on board and the contact's capacity.
- It sends only waiting blocks, none twice in a contact, and never more than the capacity.
- It leaves no slot empty while a block waits, and sends no routine block while leaving a protected one.
- It picks and orders observations' blocks just as the table of versions and the rule for urgency say.
- If a contact has room for every waiting block that's protected or due then, it sends all that's due
  then, apart from observations that have lost a block.
- It erases only delivered blocks, and each in the contact that delivers it.

**Checked on every run,** by those refusals and audits, since nothing is proved about C: no protected
block is overwritten and no block is erased before delivery, no contact exceeds its capacity, and at
the start of each contact and at the end the recorder holds just the blocks that the ledger says. If
either version breaks one of these, there's no report. The audit takes the C model's list at its word.

**Only tested:**
- The C model: that an area holds no more than its size, apart from protected blocks that a resize had
  to keep, which blocks recording overwrites or turns away, the old version's choices, and that it
  passes the checks above.
- That the C model lists just an area's own blocks for a resize, oldest first, keeps the rest in order,
  and leaves the other areas alone.
- That the C model says so whenever it's refused memory, and takes none for room that's never used.
- How long a mission takes.
- Reading a mission, including its names and line numbers.
- Writing the report, including that each proved count, name and standing is printed under the right
  heading and version.
- The report's counts of observations, its figures for blocks sent, and all that `--contacts` shows.
- That the new version sends each observation's own blocks oldest first.
- That deadlines change nothing that the old version does. Missions are run with and without them.
- That neither version sees what's coming. Missions are cut short after each line, and each contact's
  losses are changed, and what was sent up to there has to stay the same.

The whole report, with every option, is compared with a plain model's on generated missions, with and
without their deadlines or their resizes. Those have any number of areas, declared and resized
anywhere, sizes, capacities and deadlines up to 300, and overlapping ranges of lost slots. That
comparison ignores spacing, so the columns are checked only on the sample mission and eighteen short
ones.

## Time
A backlog of 7.5 million blocks and 5,000 contacts, with a million blocks on board, takes about
3 seconds and 22 MB. Time grows with the mission's lines and the blocks that it records and sends.
Since all that's on board is audited at each contact, and the new version ranks it, time also grows
with the contacts multiplied by each of these:

- **The spans on board.** A *span* is neighboring blocks of one observation, so an observation is one
  span until lost acknowledgments leave gaps in it. That backlog has about 700. With 20,000, it takes
  20 to 30 seconds.
- **The blocks on board,** at about 0.1 ms a contact for each million.
- **The areas,** even empty ones: 20,000 areas and 20,000 contacts take about 4 seconds.

A resize reads all that its own area holds, which takes 1 or 2 ms for a million blocks. A table's rows
are all padded to its longest name.

## Memory
Room that's never used takes no memory. Each block recorded takes 2 bytes, even one that's lost at once.
So the largest observation takes nearly 9 GB, and slow/largest_observation.sh runs it.

A block on board costs no more than those 2 bytes, so `area a 50000000`, `observe x a 50000000` and
`contact north 1` take about 100 MB in all. But while a contact carries it, or its area is resized, it
costs about 18: sending those 50 million at once takes 900 MB, and shrinking 100 million to one takes
1.8 GB. Each span on board also needs up to 100 bytes in the C model's process.

`STET_FOREIGN_MB=200` caps that process at 200 MB. If the model is refused memory, or the room to pass
a list safely, the program exits with 4, no report and one line about memory. That has three limits:

- If the system kills a process for using too much memory, the program can't tell why. There's no
  report, and if it was the C model's process, it looks like a crash, with 101 and a stack trace.
- A cap below about 17 MB keeps that process from starting, and Stet reports that in its own words.
- If the rest of the program is refused memory, Stet ends it with 102.
