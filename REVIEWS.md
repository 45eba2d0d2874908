# Reviews

## 2027-01-09, at 3507756

I found three bugs, all outside what's proved. The proved rules held wherever I tried them.

### What I tried

All of it was on the built page, in Chromium.

- 150 generated counts against a model of my own, with shared names, corrections, refilings, types,
  ballots left, and rows and columns in any order. The totals, each district's number, the calls and
  the split all matched.
- Odd text: quotes, commas in names, a byte order mark, dates from year 1 to 9999, no votes at all,
  and the largest batches allowed.
- Large counts. 12,000 batches from 4,000 districts opened in under 3 seconds, and so did 3,000
  batches that each had a `Left` row.
- Two tabs, full storage, replacing and discarding a draft, a phone's width, and 1,500 random drags,
  zooms, keys and changes of count. Nothing panicked.

### Bugs, worst first

Unless others are given, the batches have the headings `Time, Batch, District, Ash, Birch`.

**1. A batch that's repeated with a space left out of its name counts twice, and can make a false
call.**

    21:00, H 1, North, 300, 100          District, Expected
    21:05, H1, North, 300, 100           North, 1000

- Right: the second row is a line to mend. README.md and the ticket both say that names which differ
  only in spacing are the same name. Without that row, Ash leads by 200 with 600 left.
- Seen: no warning, Ash has 600 and Birch 200, and "Ash passed beyond reach at 21:05".
- `H-1` and `H - 1` do the same, though `H 1` with a doubled space is refused. `Ward 1` and `Ward1`
  become two districts, and a correction to `H1` doesn't find `H 1`.

**2. By ballots counted, a click on a voided batch's bar, or on its correction's, explains another
batch.**

    21:00, 1, North, 100, 100            Time, Batch, Ash, Birch       District, Expected
    22:00, 2, North, 300, 100            23:00, 2, 0, 0                North, 700
    00:00, 3, North, 100, 150
    01:00, 4, North, 100, 150

Press "Ballots counted". Click high in the middle of the tall outlined bar, which is the correction.
Then click low on the left of the tall bar under it, which is batch 2. No other bar is at either spot.

- Right: the cursors go around the correction, and then around batch 2, which each moved 200 votes.
  README.md says that a click on a bar picks out its report.
- Seen: both clicks give "Batch 3 (North, Unstated) moved 50 votes toward Birch." Pointing along the
  whole lane brings up only batches 1, 3 and 4. By clock time it brings up all five reports.
- The labels of batches 3 and 4 are also drawn on batch 2's bar.

**3. The explanation leaves out, or misstates, a total that replaces a `Left` row.**

    21:00, 1, North, 300, 100            District, Expected, Left, Time
                                         North, 1000
                                         North, , finished, 22:00
                                         North, 1000, , 23:00

Leave the cursors as they open, or put them at 21:00 and 23:00.

- Right: it includes "The ballots expected from North were given as 1,000.", as it does with A at
  22:00. README.md gives that wording for a total after a `Left` row, and the ticket says that it
  stands. This row is what withdrew the call.
- Seen: "North reported no ballots left at 22:00. The call for Ash was withdrawn at 23:00." The 23:00
  row isn't mentioned, so a reader is told that North had nothing left when it has 600.
- With 900 in the last row it says "went from 1,000 to 900", ahead of the 22:00 report. That reads as
  a cut, though the row raised North's ballots left from 0 to 500.

### For the owner to decide

README.md allows each of these. I tried each, and the editor gave no warning.

1. **Should a type's `finished` override a total that's far from reached?** North expects 5,000, has
   one Day batch of 300 to 100, and says `Day, finished` at 22:00. No table names Mail yet. The page
   says "Ash passed beyond reach at 22:00" with "no ballots left to count", and North's Expected
   becomes 400. Rule 6, that no ballots are assumed away, reads as if this couldn't happen.
2. **In a count numbered by district, should a correction be able to refile a batch?** North has a
   batch 1, and South has 1 and 2. Its batch 2 is 0 to 300, and Birch is called. The correction
   `23:00, 2, North, 20, 10`, for a North batch that wasn't pasted, replaces South's batch 2. Birch
   loses those 300 votes, and Ash leads. The other way round, a correction that's meant to refile
   North's 1 in South overwrites South's 1, and leaves North's counted.
3. **Should the explanation say that a withdrawn call was made again?** North has one batch of 300 to
   100, and expects 500, then 900 at 22:00, then 450 at 23:00. From 21:00 to 23:00 the text to copy
   ends "The call for Ash was withdrawn at 22:00.", under the headline "Ash passed beyond reach at
   23:00".
4. **Should more rows that repeat ballots be refused?** With one batch of 300 to 100 and 1,000
   expected, a subtotal row named `North Total` doubles the votes and makes a false call. So does the
   same batch as both `01` and `1`, which matters more now that names are often plain numbers.
5. **Should an unspaced `1,200,600` under `Ash,Birch,Blank` be refused?** If it meant 1,200 and 600,
   the wrong candidate leads. With 900 expected, Birch is called.
6. **Should an undated correction that may be on the wrong day get a warning?** One at 18:00 on the
   next day, to a 17:30 batch, gives "Birch passed beyond reach at 18:00" on election evening. One
   written `11:30`, among batches at `9:00 pm` and `11:00 pm`, takes effect twelve hours late.
7. **Should a replaced count be recoverable?** "Fill with an example" asks before it replaces the
   tables, but "Chart this count" then overwrites your only saved count, with no undo.

## 2027-01-09, at ac877a5

This is a second look at the same code, in the places that the review above left. I found five more
bugs, all outside what's proved. Only the first gives wrong totals or a wrong call.

### What I tried

All of it was on the built page, in Chromium. Apart from what's listed below, it behaved.

- Tables as offices export them: columns in other orders, numbered precincts, left-out columns, short
  rows, and names such as "Okafor, Jane" among tabs and semicolons.
- The editor: typing into a pasted table, marks as headings change, and opening files that are empty,
  joined end to end, or have CR or CRLF line ends.
- The reports' search, filters, sorting and pages as the cursors and the plotted pair change. Typed
  cursor times, drags that end outside the chart, long names, and a 17-day count at the deepest zoom.
- Larger counts. 4,000 districts with an estimate for each of three types opened in 6 seconds. 40,000
  batches from 8,000 districts took 17 seconds to paste and chart, and 1.6 GB.

### Bugs, worst first

**1. When a row leaves off its type, a left-out column's number is counted as votes.**

    Time, Batch, District, Type, Ash, Birch, Scanner          District, Expected
    21:00, 1, North, Day, 300, 100, 3                         North, 1000
    22:00, 2, North, 100, 300, 4

Mark Scanner as Leave out.

- Right: line 3 is a line to mend, as it is when the table has no Scanner column. README.md says that
  a left-out column changes no total and no call (rule 4), and that a row which can be read in two
  ways is refused. With an empty cell for the type, the count is tied at 400.
- Seen: no warning, and "Ash passed beyond reach at 22:00", by 600 to 104. Ash has Birch's 300, Birch
  has the scanner's 4, and the split has a ballot type named "100".
- A correction does the same. `22:00, 1, 100, 300, 3` under `Time, Batch, Type, Ash, Birch, Scanner`
  gives its batch 300 for Ash and 3 for Birch.

**2. By ballots counted, a click on one correction's bar explains another correction.**

    Time, Batch, District, Ash, Birch       Time, Batch, Ash, Birch       District, Expected
    21:00, 1, North, 100, 300               03:00, 1, 300, 100            North, 850
    22:00, 2, North, 300, 150               04:00, 2, 150, 300

Press "Ballots counted", and move cursor B to the start. At the right end, one thin bar rises and one
falls. Click the one that falls, which is the 04:00 correction.

- Right: the cursors go around that correction, which moved 300 votes toward Birch. README.md says
  that a click on a bar picks out its report.
- Seen: "The 03:00 correction to 1 (North, Unstated) moved 400 votes toward Ash." Zoomed in, pointing
  along the whole lane still never brings up the 04:00 one.
- This is like bug 2 above, but no batch is voided and no bar covers another. It takes only two
  corrections in a row that keep their batches' ballots, as swapped columns do.

**3. A sound CSV file is refused as ambiguous, though it can be read in only one way.**

    Row,Precinct,Batch,Time,Ash,Birch,Type
    1,101,1,21:00,300,100,Day
    2,102,1,22:00,120,180,Mail

Mark Row as Leave out.

- Right: it's charted, as it is without Row, or with Type before Ash. README.md says that columns may
  be in any order and that a left-out one may hold anything. Taking `1,101` as one number would put
  300 under Time, so there's no second reading.
- Seen: every row is a line to mend, with "Is “1,101” one number or two?" Taking out the comma, as
  the message suggests first, gives "“300” isn't a time".
- `1,300,100,7,21:00,Day` under `Batch,Ash,Birch,District,Time,Type` is refused in the same way.

**4. A cell can't be added by typing to a table that was pasted from a spreadsheet.**

Paste `21:00, 1, North, 300, 100` under `Time, Batch, District, Ash, Birch, Blank`, with tabs in place
of the commas. The editor says "There's no number under Blank. Write 0 for none." At the end of the
row, press Tab and type 0.

- Right: the row has a 0 under Blank. Tabs split this table's cells, and the editor keeps the Tab key
  for typing.
- Seen: Tab types two spaces, and the editor says "“100 0” under Birch isn't a number of ballots." A
  whole new row typed with Tab gives "This batch has no name." The only way in is to paste a tab.

**5. A saved count that's damaged disappears without a word.** I had to damage it by hand, so this
should be rare. Chart a count, cut the last 20 characters off `localStorage.count`, and reload.

- Right: README.md says that if your count can't be read, "the page says so", and yours waits in the
  editor.
- Seen: the invented mayor's count with no notice, "Paste a count", and an empty editor. All three
  tables were still whole in storage, but nothing on the page leads to them.

### For the owner to decide

README.md allows each of these. I tried each, and the editor gave no warning.

1. **Should the editor say how many blank ballots a `Total` implies?** Batches of 300 to 100 and 150
   to 150 have a running `Total` of 400 and then 700, and 1,200 are expected. The page takes 400
   ballots that don't exist as blanks, and calls Ash with "100 ballots left to count" when there are
   500. A column headed `Total` or `Ballots` is never asked about, and can't be left out.
2. **Should a `Date` column beside `Time` be read, or get a warning?** The only mark that fits it is
   Leave out. Batches at `2026-11-03, 21:00` (100 to 200) and `2026-11-05, 18:00` (500 to 100) are
   then charted in the wrong order. With 900 expected, "Ash passed beyond reach at 18:00", before the
   first real batch, and Birch's lead never shows.
3. **Should a refiled batch be named as the source of a swing?** North's N1 is 600 to 100 at 21:00,
   South's S1 is 100 to 650 at 21:30, and N1 is refiled in South at 22:00. East's E1, 200 to 100 at
   23:00, then puts Ash ahead. From 21:30 to 23:00, the explanation says "Ash gained most from South
   (+500)", and that the correction "moved no votes either way". It names neither East nor the
   refiling, so it gives the wrong reason for the change of lead.
4. **Should the copied explanation say what a call covers?** With one district in the tables, it ends
   "With 0 ballots outstanding, Ash was beyond reach." The warning that a call covers only those
   districts is under the headline, and isn't copied.
