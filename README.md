# Election Count Night Chart

An overnight count's batches and corrections on one zoomable timeline. It shows why the lead moved,
and when it passed beyond reach of the uncounted ballots. It runs in the browser with no server, and
a count that you paste stays in that browser.

It's written in Stet, whose pages are experimental. It has been tried only in Chromium.

    stet run --watch    # serves it at http://127.0.0.1:8080, with Node 22.15 or later
    stet test           # runs the tests, which need Chromium; --scripts adds one that needs Python
    stet prove          # proves the claims
    stet release        # writes the site to site/dist

## Using it

- **Open** one of four invented counts, or **paste a count** of your own. The Larkfield treasurer's
  shows districts saying what they have left.
- Press a **turning point** to put the two cursors around it. The panel beside the chart explains
  that swing in words that you can copy, and splits it by district and ballot type.
- Move the cursors **A** and **B** by dragging, by clicking the chart, with the arrow keys or by
  typing a time. Shift-drag marks out a stretch, and a click on a bar picks out its report.
- Run the chart by **clock time** or by **ballots counted**. Scroll or pinch to zoom down to single
  batches, and drag to move along. While the chart has the focus, +, −, 0 and the arrows do the same.

A count is three tables, each with a row of headings. Tabs, commas or semicolons split the cells, and
rows and columns may be in any order.

    Time, Batch, District, Type, Okafor, Lindqvist, Blank     ← Batches
    21:05, H-1, Harbor, Mail, 412, 380, 3

    Time, Batch, Okafor, Lindqvist, Blank, Note               ← Corrections
    03:00, H-1, 380, 412, 3, Columns swapped

    District, Type, Expected, Left, Time                      ← Expected ballots
    Harbor, , 11200
    Harbor, , 11650, , 02:30
    Harbor, Mail, , 90, 03:10
    Old Town, , unknown
    Old Town, , , finished, 04:00

`Type`, `Blank`, `Total` and `Note` are optional. A correction gives its batch's whole figures, with a
`Total` or each column of blanks if the batches have either. It may also give a new `Type`, or a
new `District` if no other batch has its name. A note can't be just a number. Times can be written as
`21:05:30`, `9:05 pm` or `2026-11-03 21:05`. Names that differ only in case or spacing are the same
name, so `H 1` is `h1`. That goes for batches, districts, types and headings, in all three tables. A
name is shown as it was first written.

Batch numbers may start again in each district, so North and South can each have a batch 1.

- The same name twice among one district's batches is a line to mend, even if their types differ.
- Where a name is shared, a correction's `District` says which batch it means. It's a line to mend if
  it gives none, or one that has no batch of that name. So a batch needs a name of its own to be
  refiled in another district, though any batch can be given a new `Type`.
- Where only one batch has the name, a correction needs no `District`, and a different one refiles
  the batch.
- In a count where any name is shared, a correction that refiles a batch has to repeat each
  candidate's votes as they stand just before it, or it's a line to mend. So changing both the district
  and the votes takes two corrections.
- **A count with no shared name has no such check.** There, a correction that's meant for a batch which
  you didn't paste replaces any other district's batch of that name.
- A shared name is shown with its district in front, as in “South/1”, and any other as it is. That's
  only how it's shown, so a correction still writes `1` under `Batch`. A narrow bar cuts a long name
  short, so zoom in or point at it.

The expected ballots need `Expected`, which is a total, or `Left`, which is what's still to count, or
both columns. `Left` holds a number, `unknown`, or `finished`, which means 0. A row that fills both,
or a `Left` with no time, is a line to mend, and one that fills neither means unknown. Among the
batches, Left is a heading like any other, and can be a candidate.

The editor asks what each heading among the batches is, unless the page knows it. The count can't be
charted until each is marked, and at least two are candidates.

| Mark | The column |
|-|-|
| Candidate | has a candidate's votes. One button gives this mark to all that are still waiting |
| Blank ballots, Total ballots | follows the rules for `Blank` or `Total` |
| Leave out | may hold anything, and may be missing from the corrections |

- In a table that has a left-out column, each row needs a cell for every heading, or it's a line to
  mend. A cell that may be empty still needs its separator, even at the end of the row. A row
  that has enough cells is read by their positions, so put an empty one where it belongs.
- A mark applies to the same heading among the corrections, but not among the expected ballots.
- Marks can be changed, last through edits and are saved with the count. Charting a count forgets the
  mark of a heading that its batches no longer have.
- The example comes marked, and so does a count that was saved before there were marks.
- A heading that the page knows, such as Blank, Kind or Ward, keeps its meaning. So a candidate named
  Blank needs an initial, as in `J. Blank`.
- The page knows those headings however they're spaced, as in `BatchID` or `Under Votes`. If a saved
  count already has a mark for such a spelling, the mark stands, and the editor shows it.

## The rules that it keeps

1. Totals at any moment are exactly the batches reported by then. A correction replaces its original
   from its own time on.
2. A lead is called beyond reach only while it exceeds all outstanding ballots, and never when their
   number is unknown.
3. In a newly pasted count, nobody is a candidate unless you said so.
4. A column that you leave out changes no total and no call.
5. An explanation never passes over a call that was withdrawn between its cursors.
6. No ballots are assumed away. A district never shows fewer than its latest row leaves, and silence
   about a type that a table names is never taken for finished.
7. A count with no `Left` or `Type` among its expected ballots has the figures and calls that it had
   before there were such columns.
8. A count that's charted gives the same figures and calls whether its batches are numbered by
   district or each has a name of its own.
9. A count in which no two batches share a name has the figures, calls and names that it had before
   they could.

Rules 7 and 9 promise only that those columns and shared names change nothing where they aren't used.
An older count is still read and added up by the rules on this page.

What a district has left follows from its rows of expected ballots:

- **`Left` is what remains after all reports up to and including its time.** From then on, each batch
  counts against it by the ballots that the batch has gained since that time, wherever it's now filed.
  So refiling an earlier batch changes nothing, and ballots that a correction takes away are left
  again. Below zero, the number is unknown, even after `finished`.
- **A row with a type** covers only that type, and replaces that type's earlier row. **One with no
  type** covers the whole district, and replaces all its earlier rows. Two rows for a district at one
  time, or both with none, are a line to mend unless they name two different types.
- **Once a district has a row in force for every type, and there are two or more,** its number is their
  sum. That's every type that any table names, including Unstated if a batch has no type.
- **Until then its whole-district row stands.** The number is unknown if there's none, or if the typed
  rows leave more ballots than that row does.
- **While the tables name only one type, a whole-district row stands in the same way,** even once that
  type has a row. So “Day finished” doesn't finish a district that expects more. With no
  whole-district row in force, the one type's row gives the number.
- **The page can't know of a type that nobody names,** so add a row for any type that's still to come,
  as in `North, Mail, , unknown, 21:00`. Otherwise a district that has finished Day and Early, when
  those are the only types named, has nothing left, whatever total it expected. So has one with no
  whole-district row that has finished the only type.
- **A type that's unknown or below zero makes its district unknown.** One type's excess never cancels
  another's uncounted ballots.

Where the brief is silent, the page does this:

- **The number outstanding is unknown** if any district has no estimate, or has counted more than
  its estimate. One district's excess never cancels another's uncounted ballots. To get a call
  again, add a revised estimate, or what the district has left.
- **A district or a type is shown as finished** while its `Left` rows leave it nothing. Reaching an
  `Expected` total isn't finishing. While a whole-district row stands, only that row can finish the
  district. Where a district's number is known, the table's Expected is what it has counted plus what
  it has left.
- **The explanation compares a new total only with an earlier total of the same ballots.** After a
  `Left` row, or a row that covered more or less, it says that the ballots expected "were given as" the
  new total. A total that follows a `Left` row for any of the same ballots is always told in that way,
  wherever A is before it, or counted among several. If it's revised again by B, the latest is told.
- **Of the sentences about totals and about ballots left,** the one whose last row is later comes
  second. In a tie, the totals come first.
- **A call can be withdrawn** by a report or a row of expected ballots. The gold marker is the call
  that has held up to the latest report, and earlier ones stay among the turning points, and in the
  leader's lane by the clock. The explanation names a call that was withdrawn after A, up to and
  including B, or counts them if there were several. A call is only as good as the estimates.
- **A call covers only the districts in the tables.** One that's in no table is left out, and no
  citywide total is asked for. So the text under a call, and the editor's summary, say how many
  districts the three tables name.
- **A lead is over the nearest rival,** whichever two candidates are plotted. One that only equals
  the outstanding ballots can still be caught. Blank ballots count as counted.
- **The first ten candidates have a color each.** Any others share the ninth's and the tenth's, and one
  of them changes color, all over the page, while it's plotted against a rival who has the same.
- **Reports with the same time take effect together,** so the cursors can't part them, though each
  has its own bar.
- **A swing has what came after A, up to and including B.** A correction adds just the difference
  that it made.
- **A time with no date is on election evening from 17:00, and on the next day before noon.** One
  from 12:00 to 16:59:59 is a line to mend. **A count that runs past the next noon needs dates,** since
  without them a correction at 18:00 on the next day is put on election evening. Give dates to all of
  the times or to none. They're taken as written, with no zone or clock change. The editor warns if no
  report is in the evening, or if an `Expected` row's time is from 06:00 to 11:59.
- **By ballots counted, the line steps back** when a correction takes ballots away.
- **Each row is one line.** A quote has to close on the line that opens it, even in a note, since a
  stray one would swallow the rows after it.
- **A row that can be read in two ways is refused.** `1,200,600` under `Ash,Birch,Type` may be 1,200
  and 600 with no type, or 1 and 200 of type 600. Write `1200,600` or `1, 200, 600`, or use tabs.
  Under `Ash,Birch,Blank` the same text is taken as three numbers, unless the row has spaces after
  its other commas, or a comma too many at its end. That also goes for a left-out column in place of
  `Blank`. Like any other cell, a left-out one needs quotes if it holds the separator.
- **A row of totals is refused,** if its batch, district or type is just “Total”, “Subtotal” or
  “Grand total”. Under any other name it's counted as a batch.
- **A count with any mistake isn't charted.** The editor lists the lines to mend. It keeps unfinished
  text when it's closed, and the browser asks before a reload loses it. The browser keeps one count of
  your own. If that can't be read, the page says so and opens on an invented count, and yours waits
  in the editor.

## What's proved

These hold for every pasted text, every count and every time. A *report* is a batch or a correction,
an *estimate* is a row of expected ballots, and to *call* a lead is to say that it's beyond reach. The
names in brackets are where to find the claims.

The proofs leave out three things throughout:

- **Reading the text.** Splitting it into cells, finding a column, reading a number or a time, and
  deciding whether two names are the same are only tested. So is how many ballots a batch has once
  its blanks or its `Total` are included, which the outstanding ballots and every call depend on.
- **Showing the answers.** That the chart and the tables show the proved figures, and how a time or a
  batch's name is written, are only tested.
- **Panics.** The proofs say that an answer is right, and not that the page always gives one.

**Reading** (paste/)

- No line of a table is skipped, unless it's empty or repeats the headings (`read_sheet`).
- A count is either refused, for a line to mend or a heading with no mark, or has every row in it
  (`read_count`). Each row of batches or corrections is then one report, with its time, its votes and
  the names that it gives. Each row of expected ballots is an estimate, with its type, and its total
  or its ballots left. That there are no other estimates is only tested.
- Each row of batches is a batch of its own, and no district has two of one name. A name counts as
  shared just when another batch has it (`read_count`, `are_told_apart`).
- A correction to a shared name has to give a district, and goes to that district's batch
  (`has_batch_of`). That a correction which matches a batch is accepted is only tested.
- A name is refused as a repeat only if its own district already has it (`Register.add`).
- Only a heading that's marked Candidate becomes one (`read_count`). That the editor passes on just
  the marks that you chose is only tested.
- A time with no date is put from 17:00 on election day to before noon on the next (`read_stamp`).
  That an afternoon time is refused, and not moved, is only tested.

**Totals** (rules/)

- At any time, each candidate's votes and each district's counted ballots are the sum of each batch's
  latest figures (`Ledger.tally_at`). The claim shares no arithmetic with the code (`worth`).
- Each batch's ballots are counted in just one district (`each_ballot_counts_once`). No candidate's
  total is negative or more than the ballots counted (`votes_come_from_ballots`).
- The leader, the lead, a margin and the outstanding ballots follow from those totals and from what
  each district has left (`standing_at`, `margin_is_true`).
- The chart's timeline has the time of every report and every timed estimate. It opens with nothing
  counted, and closes with everything (`Night`, `opens_on_nothing`, `closes_on_everything`). Looking
  up any time on it gives the true state of the count then (`moment_at_is_true`).
- The chart makes room for as many bars as there are reports (`Track.new`). That a bar can be seen or
  clicked isn't proved.

**Ballots left** (rules/remainder.stet, which shares no arithmetic with the code)

- What each district has left, or that it's unknown, is just what the rules above say
  (`Backlog.left_by`, `Backlog.outstanding_in`). An estimate is in force from its time until one for
  the same type or the whole district replaces it (`District.in_force`).
- A district never has fewer ballots left than its latest estimate leaves, and its number is unknown
  if that estimate's is (`keeps_the_latest_row`).
- While a district has no estimate for some type, its number comes from its whole-district estimate,
  or is unknown (`silence_is_not_finished`). The same goes for a district that has a whole-district
  estimate, and estimates for only one type (`one_kind_is_not_all`). **Beyond that, nothing covers a
  type that no table names.**
- Refiling batches, with no change in their ballots, doesn't change what a `Left` row leaves
  (`refiling_changes_nothing`).
- A district that gives only whole totals has its latest total left, less what it has counted. Its
  number is unknown if it has no total, or has counted more (`totals_alone_are_plain`).
- A reason is found for a district exactly when its number is unknown (`gaps_in`). That it's the right
  reason, and its wording, are only tested.

**Beyond reach** (`is_beyond_reach` states rule 2)

- A lead is called exactly when rule 2 allows it (`is_called_by_the_rule`). A called leader stays
  ahead even if one rival gets all the outstanding ballots (`a_called_lead_holds`). A later correction
  or estimate can still undo a call, and so can a district or a type that no table names.
- The marker's candidate is beyond reach at every second from its time on, and wasn't a second before
  (`the_marker_is_exact`). There's no marker if the count ends uncalled (`Night.decided_at`).
- The headline says "passed beyond reach", with that candidate and time, exactly when the count ends
  called. Otherwise it says that there's a tie, or gives the lead and whether it can be caught or
  can't be called (`verdict_on`). The text under a call ends with the number of districts. That this
  counts only districts which a table names is only tested.
- The turning points are all of the changes of lead, calls and withdrawn calls, in order, and nothing
  else (`Night.turns`). Each one's stretch for the cursors ends on it, and a call's begins before the
  call changed (`chapters_of`).
- By the clock, the leader's lane has "beyond reach" at just those seconds when rule 2 holds, and
  "unknown" at just those when the outstanding ballots are. By ballots, each point has the state at
  the latest time when no more than that many had been counted (`spells_of`,
  `is_fair_at_every_second`).
- If a call was withdrawn after A, up to and including B, the explanation gives its candidate and
  time, or says that several were (`explain`, `Night.withdrawals`). How many it says, which it calls
  the last, and that it's silent when there are none, are only tested.
- A sentence saying who is beyond reach at B, or who no longer is, is written exactly when the call at
  B differs from that at A (`change_of_call`). That the explanation includes it is only tested.

**Swings** (rules/swing.stet)

- Each cell of the split is the change in one district's margin for one ballot type. A row's total is
  the change for that district, and a column's for that type. The cells add up to the change in the
  whole margin (`swing_between`, `Swing.in_district`, `Swing.in_kind`).
- A swing is made of just the reports after A, up to and including B (`entries_between`). What the
  explanation says of them, including how many there were, is only tested.

**Colors** (hues.stet)

- The two plotted candidates get different color numbers (`plotted_candidates_differ`), and the first
  ten candidates keep theirs whoever is plotted (`hue_of`). That the numbers are different colors, and
  that the whole page uses them, is only tested.

## What's checked as it runs

A count's reports and estimates are in time order, each report names a batch, a district and a type
that exist, and no batch has more votes than ballots. There's at least one type, and any that an
estimate names exists, as does each batch's district. The proofs rely on these, and they're checked
whenever a count is built.

## What's only tested

- That a sound count is accepted, and that a stray comma, a stray quote or a row of totals is refused.
- Which rows of expected ballots are lines to mend, what the explanation says of ballots left and of
  revised totals, and who is shown as finished. That a total after a `Left` row is told, and in its
  order, is tried on generated rows.
- That a left-out column changes no figure, wherever it is and whatever it holds, and that a column
  marked as blanks or as the total is read as `Blank` or `Total` is. That a row beside a left-out
  column is refused if it lacks any cell.
- That numbering by district changes no figure or call. Generated counts are pasted both ways, with
  corrections, refilings and ballots left, and compared. That older counts are unchanged rests on
  their own tests.
- That a refiling has to repeat its votes just when a name is shared. Generated corrections from any
  district are compared with a clerk's.
- That spaces tell no names or headings apart. A count is read with generated spaces in all of them.
- That a count saved before there were marks gets its candidates marked, and that a later one keeps
  its marks.
- A batch's blank ballots and total, the district or type that a correction keeps, and the order of
  reports that share a time. Generated rows are pasted in any order, and their totals are compared
  with a clerk's.
- Where a comeback is told from, and which district and ballot type the explanation picks out. Both
  are compared with a clerk's on generated counts.
- The other sentences and labels, and the invented counts.
- All that's drawn, including the shaded zones. Page tests read the line, bars, bands, marker and
  tables back, and compare them with a small count that was worked out by hand.
- That no cursor shows through the labels that say who is ahead. test/side_labels.py compares pictures
  of the Larkfield treasurer's count at 1,400 pixels wide.
- Gestures, keys, the editor and its warnings, saving, two tabs at once and a phone's width.
- A count of 5,000 batches from 400 districts. It took about two seconds to open when measured, or
  three with five `Left` rows from each district. Dragging at that size is slower than on a small one.
  One of 400 districts that each number 12 batches from 1 opens as fast as with names of their own.

## The code

| In site/src | |
|-|-|
| rules/ | The count, its totals, what's left, the call and swings, with their proofs |
| paste/, invented/ | Reading the three tables, and writing made-up ones |
| chart/ | The chart's geometry, views and gestures |
| panels/, editor/ | The headline, the explanation, the tables and the editor |
| hues.stet | The candidates' colors |
| desk.stet, cursors.stet, chapters.stet | Which count is open, where the cursors are, and where a turning point puts them |

It uses Stet's look, data_table, gestures, code_view, uploads, icons, dialog, menus, toasts and
tooltips. It leaves these parts:

- **zoomable** magnifies a picture both ways, where this chart zooms along one axis and redraws its
  labels. So it uses gestures, as zoomable's guide suggests for a canvas.
- **range_slider** has two thumbs that can't cover each other on an even scale. The cursors snap to
  reports, can meet and can be out of view, and the overview's window can be narrower than a thumb.
- **shortcuts** is for a page's commands, and every key here belongs to the control that has the
  focus.
- **tooltips** belong to an element, so the chart has its own readout, since its bars are drawn as a
  few paths.
