# Reviews

## 2027-01-09, at 3507756

I found three bugs, all outside what's proved. The proved rules held wherever I tried them.

### What I tried

All of it was on the built page, in Chromium.

- 150 generated counts against a model of my own, with shared names, corrections, refilings, types,
  ballots left, and rows and columns in any order. The totals, each district's number, the calls and
  the split all matched.
- Odd text: quotes, commas in names, a byte order mark, dates from year 1 to 9999, no votes at all,
  and the largest batches allowed.
- Large counts. 12,000 batches from 4,000 districts opened in under 3 seconds, and so did 3,000
  batches that each had a `Left` row.
- Two tabs, full storage, replacing and discarding a draft, a phone's width, and 1,500 random drags,
  zooms, keys and changes of count. Nothing panicked.

### Bugs, worst first

Unless others are given, the batches have the headings `Time, Batch, District, Ash, Birch`.

**1. A batch that's repeated with a space left out of its name counts twice, and can make a false
call.**

    21:00, H 1, North, 300, 100          District, Expected
    21:05, H1, North, 300, 100           North, 1000

- Right: the second row is a line to mend. README.md and the ticket both say that names which differ
  only in spacing are the same name. Without that row, Ash leads by 200 with 600 left.
- Seen: no warning, Ash has 600 and Birch 200, and "Ash passed beyond reach at 21:05".
- `H-1` and `H - 1` do the same, though `H 1` with a doubled space is refused. `Ward 1` and `Ward1`
  become two districts, and a correction to `H1` doesn't find `H 1`.

**2. By ballots counted, a click on a voided batch's bar, or on its correction's, explains another
batch.**

    21:00, 1, North, 100, 100            Time, Batch, Ash, Birch       District, Expected
    22:00, 2, North, 300, 100            23:00, 2, 0, 0                North, 700
    00:00, 3, North, 100, 150
    01:00, 4, North, 100, 150

Press "Ballots counted". Click high in the middle of the tall outlined bar, which is the correction.
Then click low on the left of the tall bar under it, which is batch 2. No other bar is at either spot.

- Right: the cursors go around the correction, and then around batch 2, which each moved 200 votes.
  README.md says that a click on a bar picks out its report.
- Seen: both clicks give "Batch 3 (North, Unstated) moved 50 votes toward Birch." Pointing along the
  whole lane brings up only batches 1, 3 and 4. By clock time it brings up all five reports.
- The labels of batches 3 and 4 are also drawn on batch 2's bar.

**3. The explanation leaves out, or misstates, a total that replaces a `Left` row.**

    21:00, 1, North, 300, 100            District, Expected, Left, Time
                                         North, 1000
                                         North, , finished, 22:00
                                         North, 1000, , 23:00

Leave the cursors as they open, or put them at 21:00 and 23:00.

- Right: it includes "The ballots expected from North were given as 1,000.", as it does with A at
  22:00. README.md gives that wording for a total after a `Left` row, and the ticket says that it
  stands. This row is what withdrew the call.
- Seen: "North reported no ballots left at 22:00. The call for Ash was withdrawn at 23:00." The 23:00
  row isn't mentioned, so a reader is told that North had nothing left when it has 600.
- With 900 in the last row it says "went from 1,000 to 900", ahead of the 22:00 report. That reads as
  a cut, though the row raised North's ballots left from 0 to 500.

### For the owner to decide

README.md allows each of these. I tried each, and the editor gave no warning.

1. **Should a type's `finished` override a total that's far from reached?** North expects 5,000, has
   one Day batch of 300 to 100, and says `Day, finished` at 22:00. No table names Mail yet. The page
   says "Ash passed beyond reach at 22:00" with "no ballots left to count", and North's Expected
   becomes 400. Rule 6, that no ballots are assumed away, reads as if this couldn't happen.
2. **In a count numbered by district, should a correction be able to refile a batch?** North has a
   batch 1, and South has 1 and 2. Its batch 2 is 0 to 300, and Birch is called. The correction
   `23:00, 2, North, 20, 10`, for a North batch that wasn't pasted, replaces South's batch 2. Birch
   loses those 300 votes, and Ash leads. The other way round, a correction that's meant to refile
   North's 1 in South overwrites South's 1, and leaves North's counted.
3. **Should the explanation say that a withdrawn call was made again?** North has one batch of 300 to
   100, and expects 500, then 900 at 22:00, then 450 at 23:00. From 21:00 to 23:00 the text to copy
   ends "The call for Ash was withdrawn at 22:00.", under the headline "Ash passed beyond reach at
   23:00".
4. **Should more rows that repeat ballots be refused?** With one batch of 300 to 100 and 1,000
   expected, a subtotal row named `North Total` doubles the votes and makes a false call. So does the
   same batch as both `01` and `1`, which matters more now that names are often plain numbers.
5. **Should an unspaced `1,200,600` under `Ash,Birch,Blank` be refused?** If it meant 1,200 and 600,
   the wrong candidate leads. With 900 expected, Birch is called.
6. **Should an undated correction that may be on the wrong day get a warning?** One at 18:00 on the
   next day, to a 17:30 batch, gives "Birch passed beyond reach at 18:00" on election evening. One
   written `11:30`, among batches at `9:00 pm` and `11:00 pm`, takes effect twelve hours late.
7. **Should a replaced count be recoverable?** "Fill with an example" asks before it replaces the
   tables, but "Chart this count" then overwrites your only saved count, with no undo.
