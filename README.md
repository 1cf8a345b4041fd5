# What's Still on Board

`onboard` runs one mission on two versions of a satellite's recorder, and names each observation that
only one of them gets home. Both record through mission control's older C model, in legacy/. The old
version also leaves playback and erasing to that model, and the new one decides them in Stet.

## Running it
Building needs a C compiler. Keep the folder main.foreign beside the program.

    stet build
    tmp/main missions/solar-storm.txt

```text
Only the new version gets home:
observation  kind       blocks  in the old version
battery-1    routine         2  2 lost (overwritten)
cloud-tops   routine         2  1 delivered, 1 lost (overwritten)
battery-2    routine         2  2 lost (overwritten)
wildfire     routine         3  1 waiting, 2 lost (no room)
wheel-fault  protected       3  3 waiting
battery-3    routine         2  1 waiting, 1 lost (no room)

Only the old version gets home:
observation  kind     blocks  in the new version
coastline    routine       7  2 delivered, 2 waiting, 3 lost (overwritten)

Totals                       old  new
observations made             11   11
  home                         4    9
protected observations made    3    3
  home                         2    3
blocks recorded               38   38
  delivered                   21   29
  still waiting                8    6
  lost (overwritten)           5    3
  lost (no room)               4    0
blocks sent                   40   40
  already delivered           13    0
```

`--observations` adds what became of every observation's blocks, and `--contacts` adds what each
version sent in every contact. With no file, the mission is read from standard input:

    printf 'area a 4\nobserve x a 4\ncontact north 4 lose 1\ncontact south 2\n' | tmp/main --contacts

It exits with 0 after a report, 1 for a mistake in the mission, 2 for a wrong option or a file that
can't be read, 3 if output was lost, and 4 if a version broke a rule or its areas didn't fit in memory.

## A mission
Each line is one of these, and they happen in order. A word that starts with `#` begins a comment.

| Line | Meaning |
|-|-|
| `area NAME BLOCKS` | A circular storage area of that size. |
| `observe NAME AREA BLOCKS` | An observation is recorded there. Add `protected` to protect it. |
| `contact NAME CAPACITY` | A ground contact, with that many slots. Each slot carries one block. |
| `contact NAME CAPACITY lose 1 4-6` | The acknowledgments for slots 1, 4, 5 and 6 are lost. |
| `contact NAME CAPACITY missed` | The satellite transmits, but nothing is acknowledged. |

## The two versions
An observation is *home* when all of its blocks have been acknowledged. In both versions, a full area
overwrites its oldest block. If that block is protected, the new one is lost for lack of room instead.

| | Old | New |
|-|-|-|
| Sends | The areas in the order they're declared, each from its oldest block. | Protected observations first. Then those that have lost no block, then those with the fewest blocks left to send, then the oldest. |
| Resends | Everything from an area's first lost acknowledgment onward. | Only unacknowledged blocks. |
| Erases | Each area up to its first lost acknowledgment. | Every acknowledged block, at once. |

The new version doesn't always win. Above, it keeps putting off the large `coastline` for smaller
observations, until part of it is overwritten.

## What's proved, checked and tested
**Proved** of the ledger, from which the report counts deliveries and losses:
- A block becomes delivered exactly when it's sent in a slot whose acknowledgment arrives. One that's
  delivered or lost stays so.
- For each observation and in total, the blocks recorded equal those delivered, waiting and lost.
- The observations picked as home in only one version are exactly those.

**Proved** of the new version's decisions, given the C model's list of what's on board:
- It sends only waiting blocks, none twice in a contact, and never more than the capacity.
- It leaves no slot empty while a block waits, and sends no routine block while leaving a protected one.
- It erases only delivered blocks.

**Checked on every run,** since nothing is proved about C: no protected block is overwritten and no
block is erased before delivery, no contact exceeds its capacity, and at the end the recorder holds
just the blocks that the ledger says. If either version breaks one of these, there's no report.

**Only tested:** the C model, reading a mission, feeding the same one to both versions and their
ledgers, the rest of the new version's sending order, and the report's text. The whole summary is
compared with a plain model's on generated missions.

## Size
The new version ranks all that's on board at each contact. A mission of 5 million blocks and 5,000
contacts, with 40,000 blocks on board, takes about 25 seconds and 50 MB. Memory grows with the blocks
recorded: a single observation of 100 million blocks takes a few gigabytes.
