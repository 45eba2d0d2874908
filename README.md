# Election Count Night Chart

An overnight count's batches and corrections on one zoomable timeline. It shows why the lead moved,
and when it passed beyond reach of the uncounted ballots. It runs in the browser with no server, and
a count that you paste stays in that browser.

It's written in Stet, whose pages are experimental. It has been tried only in Chromium.

    stet run --watch    # serves it at http://127.0.0.1:8080, with Node 22.15 or later
    stet test           # runs the tests, which need Chromium
    stet prove          # proves the claims
    stet release        # writes the site to site/dist

## Using it

- **Open** one of three invented counts, or **paste a count** of your own.
- Press a **turning point** to put the two cursors around it. The panel beside the chart explains
  that swing in words that you can copy, and splits it by district and ballot type.
- Move the cursors **A** and **B** by dragging, by clicking the chart, with the arrow keys or by
  typing a time. Shift-drag marks out a stretch, and a click on a bar picks out its report.
- Run the chart by **clock time** or by **ballots counted**. Scroll or pinch to zoom down to single
  batches, and drag to move along. While the chart has the focus, +, −, 0 and the arrows do the same.

A count is three tables, each with a row of headings. Tabs, commas or semicolons split the cells, and
rows and columns may be in any order.

    Time, Batch, District, Type, Okafor, Lindqvist, Blank     ← Batches
    21:05, H-1, Harbor, Mail, 412, 380, 3

    Time, Batch, Okafor, Lindqvist, Blank, Note               ← Corrections
    03:00, H-1, 380, 412, 3, Columns swapped

    District, Expected, Time                                  ← Expected ballots
    Harbor, 11200
    Harbor, 11650, 02:30
    Old Town, unknown

`Type`, `Blank`, `Total` and `Note` are optional. Among the batches, a heading that the page doesn't
know is a candidate, and the editor lists those that it found. A correction may also give a new
`District` or `Type`. Times can be written as `21:05:30`, `9:05 pm` or `2026-11-03 21:05`.

## The rules that it keeps

1. Totals at any moment are exactly the batches reported by then. A correction replaces its original
   from its own time on.
2. A lead is called beyond reach only while it exceeds all outstanding ballots, and never when their
   number is unknown.

Where the brief is silent, the page does this:

- **The number outstanding is unknown** if any district has no estimate, or has counted more than
  its estimate. One district's excess never cancels another's uncounted ballots. To get a call
  again, add a revised estimate.
- **A call can be withdrawn** by a correction or a revised estimate. The gold marker is the call
  that has held up to the latest report, and earlier ones stay in the leader's lane and among the
  turning points. A call is only as good as the estimates, and the page can't know of a district
  that's in none of the tables.
- **A lead is over the nearest rival,** whichever two candidates are plotted. One that only equals
  the outstanding ballots can still be caught. Blank ballots count as counted.
- **Reports with the same time take effect together,** so the cursors can't part them, though each
  has its own bar.
- **A swing has what came after A, up to and including B.** A correction adds just the difference
  that it made.
- **A time with no date is on election evening from 17:00, and otherwise on the next day.** Give
  dates to all of the times or to none. They're taken as written, with no zone or clock change.
- **By ballots counted, the line steps back** when a correction takes ballots away.
- **A count with any mistake isn't charted.** The editor lists the lines to mend. It keeps unfinished
  text when it's closed, but not across a reload. The browser keeps one count of your own.

## What's proved

These hold for every count that has been read in, and for every time. The claims are in
site/src/rules.

- Each candidate's votes, and each district's counted ballots, are the sum over the batches of the
  last figures reported for each by then (`Ledger.tally_at`).
- The leader, the lead and the outstanding ballots follow from those totals and from each district's
  latest estimate (`standing_at`).
- A lead is called exactly when the outstanding ballots are known and it exceeds them
  (`is_called_exactly`). A called leader stays ahead even if a rival gets every ballot that's still
  expected (`a_called_lead_holds`).
- Every report and revision has a moment in the list that the chart is drawn from, and nothing
  changes between one moment and the next (`Night`, `a_moment_lasts`).
- The marker's moment begins the unbroken call that lasts to the latest report, and there's none if
  the count ends uncalled (`Night.decided_at`).
- Each cell of a swing is the change in that district's margin for that ballot type, and the cells
  add up to the change in the whole margin (`swing_between`).

The proofs are about calls that return. They share one small function with the code, `Report.amount`,
which says what a single report adds to a total. That's tested against a separate model.

## What's only tested

- Reading the pasted text, including its times and the order that they put reports in.
- The list of turning points, the subtotals of a swing, the sentences and the invented counts.
- All that's drawn. Page tests read the line, bars, bands, marker and tables back, and compare them
  with a small count that was worked out by hand.
- Gestures, keys, the editor, saving, two tabs at once and a phone's width.
- A count of 5,000 batches from 400 districts. It took under two seconds to open when measured, and dragging
  at that size is slower than on a small one.

## The code

| In site/src | |
|-|-|
| rules/ | The count, its totals, the call and swings, with their proofs |
| paste/, invented/ | Reading the three tables, and writing made-up ones |
| chart/ | The chart's geometry, views and gestures |
| panels/, editor/ | The headline, the explanation, the tables and the editor |
| desk.stet, cursors.stet | Which count is open, and where the cursors are |

It uses Stet's look, data_table, gestures, code_view, uploads, icons, dialog, menus, toasts and
tooltips. It leaves these parts:

- **zoomable** magnifies a picture both ways, where this chart zooms along one axis and redraws its
  labels. So it uses gestures, as zoomable's guide suggests for a canvas.
- **range_slider** has two thumbs that can't cover each other on an even scale. The cursors snap to
  reports, can meet and can be out of view, and the overview's window can be narrower than a thumb.
- **shortcuts** is for a page's commands, and every key here belongs to the control that has the
  focus.
- **tooltips** belong to an element, so the chart has its own readout, since its bars are drawn as a
  few paths.
