# Election Count Night Chart

The morning after a city election, officials are asked why the lead changed at three o'clock. This
page puts the night's batches and corrections on one zoomable timeline. It shows why the lead moved,
and when it passed beyond reach of the uncounted ballots. It runs in the browser with no server, and
a count that you paste stays in that browser.

## Chart a count

Run `stet run --watch`, which needs Node 22.15 or later, and go to http://127.0.0.1:8080. The page
starts on an invented count, and its **Open** menu has three more.

To chart your own, press **Paste a count**, and paste this under **Batches**:

```csv
Time, Batch, District, Type, Okafor, Lindqvist, Blank
21:05, H-1, Harbor, Day, 380, 412, 3
22:30, O-1, Old Town, Day, 150, 450, 0
01:15, H-2, Harbor, Mail, 260, 190, 5
```

Paste this under **Corrections**:

```csv
Time, Batch, Okafor, Lindqvist, Blank, Note
03:00, O-1, 450, 150, 0, Columns swapped
```

Paste this under **Expected ballots**:

```csv
District, Expected, Left, Time
Harbor, 1700
Old Town, 600
Harbor, , 90, 03:10
```

Press **Mark the rest as candidates**, and then **Chart this count**. The headline is
“Okafor passed beyond reach at 03:10”. The correction put Okafor 338 votes ahead with 450 ballots
still expected, and then Harbor said that it had only 90 left.

- Press a turning point to put the cursors A and B around it. The panel beside the chart explains
  that swing in words that you can copy, and splits it by district and ballot type.
- Move a cursor by dragging, by clicking the chart, with the arrow keys or by typing a time.
  Shift-drag to select a stretch, or click a bar to pick out its report.
- Run the chart by clock time or by ballots counted. Scroll or pinch to zoom down to single batches,
  and drag to move along. While the chart has the focus, +, −, 0 and the arrows do the same.

## What's proved and what's only tested

The page keeps six rules. A *report* is a batch or a correction, and to *call* a lead is to say that
it's beyond reach. What's proved holds for every count at every time.

1. Totals at any moment are exactly the batches reported by then, and a correction replaces its
   original from its own time on. **This is proved.**
2. A lead is called only while it exceeds all outstanding ballots, and never when their number is
   unknown. **This is proved,** for the headline, the marker and the turning points.
3. No ballots are assumed away. A district never has fewer left than its latest row leaves, and
   silence about a type that a table names is never taken for finished. **This is proved.**
4. An explanation never passes over a call that was withdrawn between its cursors. **This is proved.**
5. Nobody is a candidate unless their column is marked as one, which **is proved.** A column that you
   leave out changes no total and no call, which **is only tested.**
6. A charted count has the same figures and calls whether its batches are numbered by district or
   each has a name of its own. **This is only tested.**

It's also proved that a count is either refused or has every pasted row in it, and that the split of
a swing adds up.

Reading the text is only tested. That includes its cells, headings, numbers, times and names, and
how many ballots a batch has with its blanks, which every call depends on. So is showing the
answers, which includes the chart, the tables, the editor, saving and most of the wording. The proofs
say that an answer is right, and not that the page always gives one.

## Limits

The first six of these can give wrong figures or a false call, with no warning.

- A call is only as good as the estimates, and covers only the districts and types that the tables
  name. So add a row for any type that's still to come, as in `North, Mail, , unknown, 21:00` under
  `District, Type, Expected, Left, Time`.
- A running `Total` is taken as blank ballots, and that column can't be left out.
- A left-out `Date` column puts a count of several days out of order. Without dates, a correction at
  18:00 on the next day is put on election evening, and `11:30` with no “pm” is in the morning.
- A batch counts twice if it's pasted as both “01” and “1”, as “North Total”, or under a second
  district.
- A correction can replace the wrong batch. Where no name is shared, one for a batch that you didn't
  paste replaces another district's batch of that name. One that's meant to refile North's 1 in South
  replaces South's own 1.
- A row with enough cells is read by their positions. So an unspaced `1,200,600` under
  `Ash,Birch,Blank`, or with a left-out column in place of `Blank`, is three numbers.
- By ballots counted, a click can pick the wrong report where bars share a place.
- The explanation can name a refiled batch's district as a swing's source. It doesn't say that a
  withdrawn call was made again, or which districts a call covers.
- A sound CSV can be refused as ambiguous, as when a row number comes before a three-digit precinct.
  Two columns headed “%” are refused too.
- Tab types spaces in the editor, so a tab has to be pasted.
- The browser keeps one count of your own, and charting another replaces it with no undo. If its
  stored text is damaged, it's dropped with no notice.
- Dates are shown with no year, and times are taken as written, with no zone or clock change.
- A count of 5,000 batches opens within two seconds, and is slower to drag than a small one. One of
  40,000 from 8,000 districts took 17 seconds and 1.6 GB.
- Stet's pages are experimental, and this one has been tried only in Chromium.

## The rules in detail

### Tables

- Each table has a row of headings. Tabs, commas or semicolons split the cells, and rows and columns
  may be in any order. `Type`, `Blank`, `Total` and `Note` are optional.
- A count with any mistake isn't charted, and the editor lists the lines to mend. If your saved count
  has any, the page says so and opens on an invented one, while yours waits in the editor.
- The editor keeps unfinished text when it's closed, and the browser asks before a reload loses it.
- Each row is one line, so a quote has to close on the line that opens it. Any cell that holds the
  separator needs quotes, and a note can't be just a number.
- A row is refused if a comma in it may be part of a number, and something else in the row suggests
  so. That may be spaces after its other commas, a comma too many at its end, or digits in a column of
  names, as with `1,200,600` under `Ash,Birch,Type`. Write `1200,600` or `1, 200, 600`, or use tabs.
- A row is refused if its batch, district or type is just “Total”, “Subtotal” or “Grand total”.
- Names that differ only in case or spacing are the same, so `H 1` is `h1`, and `Under Votes` is
  `Undervotes`. That goes for batches, districts, types and headings. Each is shown as first written.
- A time is written as `21:05:30`, `9:05 pm` or `2026-11-03 21:05`. Give dates to all of the times or
  to none. A time with no date is on election evening from 17:00, or on the next day before noon, and
  any other is a line to mend. The editor warns if no report is in the evening, or if an `Expected`
  row's time is from 06:00 to 11:59.

### Marks

The editor asks you to mark each heading among the batches that the page doesn't know, as a
candidate, as blank ballots, as the total or to be left out. A count isn't charted until each is
marked, and at least two are candidates.

- A known heading, such as Blank, Kind or Ward, keeps its meaning, so a candidate named Blank needs
  an initial. Left is known only among the expected ballots, so it can be a candidate.
- A mark applies to the same heading among the corrections, but not among the expected ballots.
- A left-out column may hold anything, and may be missing from the corrections. In a table that has
  one, each row needs a cell for every heading, even an empty one at its end.
- Marks can be changed, last through edits and are saved with the count. Charting a count forgets the
  mark of a heading that its batches no longer have.
- The editor's example comes marked, and so does a count that was saved before there were marks. A
  saved mark for a respaced heading, such as `Under Votes`, still stands, and the editor shows it.

### Batches and corrections

- Batch numbers may start again in each district, but a district can't use a name twice, even for
  different types. A shared name is shown as “South/1”, though a correction still writes `1`.
- A correction gives its batch's whole figures, with a `Total` or each column of blanks if the batches
  have either. It may also give a new `Type`.
- A correction to a shared name needs a `District` that has a batch of that name. One to any other
  name needs none, and a different district refiles the batch.
- In a count where any name is shared, a correction that moves a batch to another district has to
  repeat its votes as they then stand. So changing both takes two corrections.

### Ballots left

The expected ballots need `Expected`, which is a total, or `Left`, which is what's still to count, or
both columns. `Left` holds a number, `unknown` or `finished`, which means 0, and it needs a time. A row
can't fill both columns, and one that fills neither means unknown. Blank ballots count as counted.

- `Left` is what remains after all reports up to and including its time. Each batch then counts
  against it by the ballots that the batch has gained since, wherever it's now filed. So refiling an
  earlier batch changes nothing, and ballots that a correction takes away are left again.
- A row with a type replaces that type's earlier row. One with no type covers the whole district, and
  replaces all its earlier rows. Two rows for a district can share a time, or both have none, only if
  they name two different types.
- A district's number is the sum of its types once it has a row in force for each. That means every
  type that any table names, including Unstated if a batch has none. Until then its whole-district row
  stands. That row also stands while only one type is named, so “Day finished” doesn't finish a
  district that expects more.
- The number outstanding is unknown if any district's is. A district's is unknown if it has no row
  to go by, or if that row or any type's is unknown or has been exceeded, even after `finished`. It's
  also unknown if its types leave more than a whole-district row that stands. So an excess never
  cancels other uncounted ballots. To get a call again, add a later row.
- A district or a type is shown as finished while its `Left` rows leave it nothing. Reaching an
  `Expected` total isn't finishing, and while a whole-district row stands, only that row can finish
  the district. Where a district's number is known, the page shows that plus what it has counted as
  its Expected.

### The chart and the explanation

- A lead is over the nearest rival, whichever two candidates are plotted.
- A report or a row of expected ballots can withdraw a call. The gold marker is the call that has held
  up to the latest report. Earlier ones stay among the turning points, and in the leader's lane by the
  clock.
- The text under a call, and the editor's summary, say how many districts the tables name.
- Reports with the same time take effect together, though each has its own bar. A narrow bar cuts a
  long name short. By ballots counted, the line steps back when a correction takes ballots away.
- A swing has what came after A, up to and including B, and a correction adds just the difference
  that it made. One withdrawn call in that stretch is named, and several are counted.
- The explanation compares a new total only with an earlier total of the same ballots. After a row
  that covered more or less, it says that the ballots expected “were given as” the new total. A total
  that follows a `Left` row for any of its ballots is always told in that way, or counted among
  several. If it's revised again by B, the latest is told.
- Of the sentences about totals and about ballots left, the one whose last row is later comes second.
  In a tie, the totals come first.
- The first ten candidates have a color each. Any others share the ninth's and the tenth's, and one
  changes color all over the page while it's plotted against a rival who has the same.

## For programmers

    stet test           # runs the tests, which need Chromium; --scripts adds one that needs Python
    stet prove          # proves the claims
    stet release        # writes the site to site/dist

| In site/src | What it has |
|-|-|
| paste/ | It turns text into a count. Start at headings.stet for what a heading means, row_checks.stet for cells that have slid, and reader.stet for the rest. |
| rules/ | It works out the totals, what's left, who has finished, the call and swings. |
| chart/, panels/, editor/ | They draw the chart, the text and tables around it, and the editor. |
| invented/ | It writes the four invented counts. |
| desk.stet, cursors.stet, chapters.stet | They say which count is open, where the cursors are, and where a turning point puts them. |
| pasting.tests, browsing.tests, fixture.tests, rules/samples.tests | They hold the tests' shared helpers and counts. |

Keep each spec function, such as `worth` and those in rules/remainder.stet, and each test's “clerk”
apart from the code that it checks. Otherwise one slip would change both.

### Where the proofs are, and where they stop

- **Rows.** No line is skipped unless it's blank or repeats the headings (`read_sheet`). Each row is in
  the count with its time, its names and its votes or expected ballots, and each report is on its own
  batch (`read_count`, `Register.add`). An undated time is within the night (`read_stamp`). It's only
  tested that a sound count is accepted, which lines are refused, that there are no other estimates,
  and that the editor passes on your marks. So are the district or type that a correction keeps, and
  the order of reports at one time.
- **Totals.** Rule 1 is `Ledger.tally_at`, and the lead and the outstanding ballots follow from it at
  any time (`standing_at`, `moment_at_is_true`). No ballot is lost or counted twice, and no total is
  negative or above the ballots counted (`each_ballot_counts_once`, `votes_come_from_ballots`).
- **Ballots left.** Each district's number is as described above (`Backlog.outstanding_in`), and rule 3
  is `keeps_the_latest_row`, `silence_is_not_finished` and `one_kind_is_not_all`. An unknown number
  always has a reason (`gaps_in`). Which reason it is, and who has finished, are only tested.
- **Calls.** Rule 2 is `is_beyond_reach`, and a lead is called exactly when it holds
  (`is_called_by_the_rule`, `verdict_on`, `the_marker_is_exact`, `Night.turns`, `spells_of`). A called
  leader stays ahead even if one rival gets all the outstanding ballots (`a_called_lead_holds`).
- **Swings.** A swing has just the reports between the cursors, and each cell, row and column of its
  split is the change in that margin (`entries_between`, `swing_between`). Rule 4 is `explain`. How many
  calls it counts, which it says was last, and its other sentences are only tested.
- **The chart.** There's room for a bar for each report (`Track.new`), and the two plotted candidates
  get different color numbers (`plotted_candidates_differ`). What's drawn is only tested.

The proofs rely on some facts that are checked whenever a count is built. Its reports and estimates
are in time order, all that they name exists, and no batch has more votes than ballots.

### Stet's parts

The page uses Stet's look, data_table, gestures, code_view, uploads, icons, dialog, menus, toasts and
tooltips. It leaves these:

- **zoomable** magnifies a picture both ways, where this chart zooms along one axis and redraws its
  labels.
- **range_slider** has two thumbs that can't cover each other on an even scale. The cursors snap to
  reports, can meet and can be out of view, and the overview's window can be narrower than a thumb.
- **shortcuts** is for a page's commands, and every key here belongs to the control that has the
  focus.
- **tooltips** belong to an element, so the chart has its own readout, since its bars are drawn as a
  few paths.
