// One small count with rows of ballots left, from its pasted text to what the page says of it. Ash
// leads by 200, 140, 170 and then 150.
import test_tabs { css, open_tab }
import ./browsing { explanation_on, mark_rest, open_with, set_cursors }
import ./clock
import ./editor/preview { doubts_about }
import ./panels/explanation { explain }
import ./panels/verdict { verdict_on }
import ./paste/source { Source }
import ./pasting { at, night_of, pasted, places_to_mend }
import ./rules/count { Pair }
import ./rules/night { Night }

const headings = "Time, Batch, District, Type, Ash, Birch\n"
const batches = """
  21:00, N1, North, Day, 300, 100
  22:00, S1, South, Day, 120, 180
  23:00, N2, North, Mail, 70, 40
  01:00, S2, South, Mail, 30, 50
  """

const totals = "North, , 500, ,\nSouth, , 480, ,\n"
const north_finished = "North, , , finished, 23:30\n"
const usual = totals + north_finished
const ninety_left = usual + "South, , , 90, 00:00\n"

fn source_with(rows: Str, correction: Str = "") -> Source {
  pasted(headings + batches, headings + correction, "District, Type, Expected, Left, Time\n{rows}")
}

fn night_with(rows: Str, correction: Str = "") -> Night { night_of(source_with(rows, correction)) }

fn outstanding(night: Night, times: [Str]) -> List<Int?> {
  times.map(time => night.moments[night.moment_at(at(time))].outstanding)
}

fn north_and_south(night: Night, time: Str) -> List<Int?> {
  [0, 1].map(district => night.ledger.backlog.outstanding_in(district, at(time)))
}

fn is_called_at(night: Night, time: Str) -> Bool {
  verdict_on(night).headline == "Ash passed beyond reach at {time}"
}

fn calls(night: Night) -> List<Text> {
  night.turns().map(turn => {
    deed = if turn.event == :out_of_reach(0) { "called" } else { "withdrawn" }
    "{deed} {clock.time_of_day(night.moments[turn.moment].time)}"
  })
}

test "a district that has finished no longer stops the call by being over its estimate" {
  night = night_with(usual)
  expect outstanding(night, ["22:00", "23:00", "23:30", "01:00"]) == [280, none, 180, 100]
  expect is_called_at(night, "01:00")
  expect verdict_on(night_with(totals)).headline == "Ash leads by 150, but it can't be called"
}

test "later batches count against what's left, and one at the row's own time doesn't" {
  expect is_called_at(night_with(ninety_left), "00:00")
  expect outstanding(night_with(ninety_left), ["00:00", "01:00"]) == [90, 10]
  expect outstanding(night_with(usual + "South, , , 90, 01:00"), ["01:00"]) == [90]
}

test "counting more than was left withdraws the call, until there's a new row" {
  night = night_with(usual + "South, , , 50, 00:00")
  expect calls(night) == ["called 00:00", "withdrawn 01:00"]
  expect verdict_on(night).headline == "Ash leads by 150, but it can't be called"
  expect verdict_on(night).detail.ends_with(" South counted more than had been reported left.")
  mended = night_with(usual + "South, , , 50, 00:00\nSouth, , 400, , 02:00")
  expect is_called_at(mended, "02:00") and outstanding(mended, ["02:00"]) == [20]
}

test "correcting an earlier batch's votes, or refiling it, changes nothing that's left" {
  night = night_with(ninety_left, each("03:00, N1, , , 290, 110", "03:00, N1, South, , 300, 100"))
  expect north_and_south(night, "03:00") == [0, 10] and is_called_at(night, "00:00")
}

test "ballots that a correction takes away are left again" {
  night = night_with(ninety_left, "03:00, N2, , , 0, 0")
  expect north_and_south(night, "03:00") == [110, 10]
  expect calls(night) == ["called 00:00", "withdrawn 03:00"]
  expect verdict_on(night).headline == "Ash leads by 120, and can still be caught"
}

test "a district that gains a ballot after it has finished is unknown" {
  (correction, south) = each(("03:00, N2, , , 71, 40", 10), ("03:00, S2, North, , 30, 50", 90))
  night = night_with(ninety_left, correction)
  expect north_and_south(night, "03:00") == [none, south]
  expect calls(night) == ["called 00:00", "withdrawn 03:00"]
}

const by_type = usual + "South, Day, , finished, 23:30\nSouth, Mail, , 90, 00:00\n"

test "a district's types are added up once every type that any table names has a row" {
  night = night_with(by_type)
  expect outstanding(night, ["23:30", "00:00"]) == [180, 90] and is_called_at(night, "00:00")
  silent = night_with(by_type + "North, Provisional, , finished, 23:00")
  expect outstanding(silent, ["00:00", "01:00"]) == [180, 100] and is_called_at(silent, "01:00")
}

test "until then the whole district's row stands, unless its types leave more or it has none" {
  night = night_with(usual + "South, Mail, , 90, 00:00")
  expect outstanding(night, ["00:00", "01:00"]) == [180, 100] and is_called_at(night, "01:00")
  more = night_with(usual + "South, Mail, , 200, 00:00")
  expect outstanding(more, ["23:59", "00:00", "01:00"]) == [180, none, none]
  expect calls(more).is_empty()
  alone = night_with("North, , 500, ,\n{north_finished}South, Mail, , 90, 00:00")
  expect alone.moments.all(moment => moment.outstanding is none)
}

const typed_totals =
  "North, Day, 450, ,\nNorth, Mail, 100, ,\nSouth, Day, 350, ,\nSouth, Mail, 100, ,\n"

test "one type's excess doesn't cancel another's ballots, and a whole row replaces them both" {
  expect outstanding(night_with(typed_totals), ["22:00", "23:00", "01:00"]) == [300, none, none]
  night = night_with(typed_totals + north_finished)
  expect is_called_at(night, "23:30") and outstanding(night, ["23:30", "01:00"]) == [150, 70]
}

test "the text under the headline and the editor both say why a count ends unknown" {
  cases: List<(Text, List<Text>)> = [
    ("{north_finished}South, Mail, , 90, 00:00", ["There's no estimate for South's Day ballots"]),
    (usual + "South, , , unknown, 00:00", ["There's no estimate for South"]),
    (usual + "South, Mail, , unknown, 00:00", ["There's no estimate for South's Mail ballots"]),
    (typed_totals, ["North's Mail ballots came to more than expected"]),
    (
      usual + "South, Mail, , 79, 00:00",
      ["South's Mail ballots came to more than had been reported left"],
    ),
    (
      usual + "South, Mail, , 200, 00:00\nSouth, Early, , finished, 00:00",
      ["More of South's Mail ballots are left than the whole district's row allows"],
    ),
    (
      "South, Mail, , 90, 00:00",
      ["There's no estimate for North", "There's no estimate for South's Day ballots"],
    ),
    (
      totals + "North, Day, , ?, 23:30",
      ["There's no estimate for North's Day ballots", "North counted more than expected"],
    ),
  ]

  (rows, reasons) = cases[each(0..cases.size)]
  night = night_with(rows)
  expect verdict_on(night).detail
    == "As of 01:00, nobody knows how many ballots are left. {reasons.join(". ")}."
  expect doubts_about(night.count()) == reasons.map(it => "{it}, so the result can't be called.")
}

test "batches with no type are Unstated, which needs its own row" {
  (row, left) = each(("", none), ("N,unstated,2,23:00", some(5)))
  night = night_of(
    pasted(
      "Time,Batch,Ward,A,B\n21:00,1,N,5,0\n22:00,2,N,9,0",
      expected: "Ward,Type,Left,Time\nN,Mail,3,23:00\n{row}",
    )
  )

  expect night.closing().outstanding == left
}

test "each of these rows is a line to mend" {
  row = each(
    "South, , 480, 20, 00:00",
    "South, Mail, , 20,",
    "South, , , -5, 00:00",
    "South, , finished, , 00:00",
    "North, Mail, , 5, 23:30",
    "South, Mail, 100, ,",
  )

  expect places_to_mend(source_with(usual + row)) == ["expected 5"]
}

test "a table may have just Left, which can still be a candidate among the batches" with test_tabs {
  tab = open_tab("/")
  tab.click("Paste a count")
  tab.paste("Batches", headings.replace("Ash", "Left") + batches)
  tab.paste("Expected ballots", "District, Left, Time\nNorth, Finished, 23:30\nSouth, 90, 00:00")
  expect tab.is_visible("Mark each column to chart this count. Waiting: Left, Birch.")
  tab.click(mark_rest)
  tab.click("Chart this count")
  expect tab.texts(css("h1, .call")) == ["Left passed beyond reach at 00:00", "Beyond reach 00:00"]
  expect tab.count(css(".band.unknown")) > 0 and tab.count(css(".band.within")) == 0
}

fn told(rows: Str, from: Str, to: Str) -> Text {
  explain(night_with(rows), Pair { upper: 0, lower: 1 }, at(from), at(to)).join(" ")
}

test "the explanation tells of ballots left, before the call and not as a revision" {
  expect told(ninety_left, "23:30", "00:00").ends_with(
    "followed by 00:00. South reported 90 ballots left at 00:00. With 90 ballots outstanding, Ash was beyond reach."
  )

  expect told(ninety_left, "23:00", "23:30")
    .ends_with("followed by 23:30. North reported no ballots left at 23:30.")
  expect told(ninety_left, "23:00", "01:00")
    .contains("toward Birch. 2 reports of ballots left came in, the last at 00:00. With 10 ")
  expect told(by_type, "23:30", "00:00").contains(" South reported 90 Mail ballots left at 00:00. ")
  expect told(by_type + "South, Day, , 1, 02:00", "01:00", "02:00")
    .ends_with(" South reported 1 Day ballot left at 02:00.")
  expect told(by_type + "South, Day, , unknown, 02:00", "01:00", "02:00").contains(
    "by 02:00. South reported an unknown number of Day ballots left at 02:00. The call for Ash was "
  )
}

expect told(usual, "20:45", "01:00").starts_with("At 20:45 nothing had been counted. ")

test "a new total is compared only with a total of the same ballots that was still in force" {
  cases: List<(Text, Text)> = [
    (usual + "South, , 400, , 02:00", "The ballots expected from South went from 480 to 400."),
    (ninety_left + "South, , 480, , 02:00", "The ballots expected from South were given as 480."),
    (usual + "South, Mail, 95, , 02:00", "The Mail ballots expected from South were given as 95."),
    (
      typed_totals + "South, Day, 300, , 02:00",
      "The Day ballots expected from South went from 350 to 300.",
    ),
    (
      usual + "South, Day, 300, , 02:00\nSouth, Mail, 90, , 02:00",
      "South revised the ballots that it expected.",
    ),
    (usual + "South, , 470, , 01:30\nSouth, , 480, , 02:00", ""),
  ]

  (rows, sentence) = cases[each(0..cases.size)]
  expect told(rows, "01:00", "02:00").ends_with("followed by 02:00. {sentence}".trim())
}

fn told_of_north(rows: Str, from: Str = "21:00") -> Text {
  night = night_of(day_only("North, , 1000, ,\n{rows}"))
  explain(night, Pair { upper: 0, lower: 1 }, at(from), at("23:00")).join(" ")
}

test "a total that follows ballots left is told after them, even if it's the old total again" {
  (total, shown) = each(("1000", "1,000"), ("900", "900"))
  rows = "North, , , finished, 22:00\nNorth, , {total}, , 23:00"
  given = "The ballots expected from North were given as {shown}."
  withdrawn = "The call for Ash was withdrawn at 23:00."
  expect told_of_north(rows)
    .ends_with("by 23:00. North reported no ballots left at 22:00. {given} {withdrawn}")
  expect told_of_north(rows, from: "22:00").contains("by 23:00. {given} {withdrawn}")
}

test "a total is told first if it comes before the ballots left, or at the same time" {
  expect told_of_north("North, , 900, , 22:00\nNorth, , , finished, 23:00").contains(
    " The ballots expected from North went from 1,000 to 900. North reported no ballots left at 23:00."
  )

  expect told_of_north("North, , 900, , 22:00\nSouth, , , 5, 22:00")
    .contains(" went from 1,000 to 900. South reported 5 ballots left at 22:00.")
}

test "a total that follows ballots left counts among several" {
  rows = "North, , , finished, 22:00\nNorth, , 1000, , 23:00\nSouth, , 70, , 21:30"
  expect told_of_north(rows)
    .contains(" left at 22:00. 2 districts revised the ballots that they expected.")
}

test "the page follows what's left, and shows each type and who has finished" with test_tabs {
  tab = open_with(source_with(by_type + "South, Mail, , finished, 02:00"))
  expect tab.texts(css("h1, .turns button, .call"))
    == ["Ash passed beyond reach at 00:00", "00:00 Ash beyond reach", "Beyond reach 00:00"]
  set_cursors(tab, "23:30", "01:00")
  expect tab.texts(css(".standings tbody tr")).has("Outstanding 180 10 −170")
  expect tab.texts(css(".districts tbody tr"))
    == ["North Finished 510 510 0", "South Day finished · 10 Mail ballots left 380 390 10"]
  set_cursors(tab, "23:30", "02:00")
  expect tab.texts(css(".remaining")) == ["Finished", "Finished · Day finished · Mail finished"]
  set_cursors(tab, "23:30", "23:30")
  expect tab.texts(css(".districts tbody tr"))[1] == "South Day finished 300 480 180"
}

test "a district isn't shown as finished once it has ballots left, or too many" with test_tabs {
  rows = usual + "South, Mail, , 200, 00:00\nNorth, Mail, , 5, 02:00"
  tab = open_with(
    source_with(rows, "00:00, N2, , , 0, 0\n01:00, N2, , , 71, 40\n02:00, N2, , , 70, 40")
  )
  set_cursors(tab, "00:00", "00:00")
  expect tab.texts(css(".districts tbody tr"))
    == ["North 400 510 110", "South 200 Mail ballots left Rows disagree 300 480 Unknown"]
  set_cursors(tab, "00:00", "01:00")
  expect tab.texts(css(".districts tbody tr"))[0] == "North Over its estimate 511 Unknown Unknown"
  set_cursors(tab, "00:00", "02:00")
  expect tab.texts(css(".districts tbody tr"))[0]
    == "North 5 Mail ballots left Rows disagree 510 Unknown Unknown"
}

test "a correction that changes only a batch's type can withdraw a call" with test_tabs {
  tab = open_with(Source {
    batches: headings + "21:00, 1, North, Day, 300, 100\n22:00, 2, North, Mail, 50, 50",
    corrections: "Time, Batch, Type, Ash, Birch\n23:00, 1, Mail, 300, 100",
    expected: "District, Type, Expected\nNorth, Day, 400\nNorth, Mail, 150",
  })

  set_cursors(tab, "22:00", "23:00")
  expect explanation_on(tab).ends_with(
    "The 23:00 correction to 1 (North, Mail) moved no votes either way. "
      + "The call for Ash was withdrawn at 23:00. "
      + "With an unknown number of ballots outstanding, Ash was no longer beyond reach."
  )

  expect tab.texts(css(".split-table tr"))
    == ["District All Day Mail", "All districts 0 −200 +200", "North 0 −200 +200"]
  expect tab.texts(css(".remaining, .districts .warning")) == [
    "400 Day ballots left · an unknown number of Mail ballots left",
    "Over its estimate",
    "Unknown",
  ]
}

// North's one batch, which puts Ash 200 ahead, is of the only type that the batches name.
fn day_only(rows: Str) -> Source {
  Source { ..source_with(rows), batches: headings + "21:00, 1, North, Day, 300, 100" }
}

const day_finished = "North, Day, , finished, 22:00\n"

test "finishing the only type that's named leaves the district's other ballots to count" {
  (whole, later, headline, left) = each(
    ("North, , 5000, ,", "", "Ash leads by 200, and can still be caught", some(4_600)),
    ("North, , 5000, ,", "North, , , finished, 23:00", "Ash passed beyond reach at 23:00", 0),
    ("North, , 5000, ,", "North, Mail, , 150, 23:00", "Ash passed beyond reach at 23:00", 150),
    ("North, , unknown, ,", "", "Ash leads by 200, but it can't be called", none),
    ("", "", "Ash passed beyond reach at 22:00", 0),
  )

  night = night_of(day_only("{whole}\n{day_finished}{later}"))
  expect verdict_on(night).headline == headline and night.closing().outstanding == left
}

test "with one type, the page says why the whole district's row leaves the number unknown" {
  (rows, reason) = each(
    ("North, , unknown, ,\n{day_finished}", "There's no estimate for North"),
    ("North, , 399, ,\n{day_finished}", "North counted more than expected"),
    (
      "North, , 500, ,\nNorth, Day, , 101, 22:00",
      "More of North's Day ballots are left than the whole district's row allows",
    ),
  )

  expect verdict_on(night_of(day_only(rows))).detail.ends_with(" ballots are left. {reason}.")
}

test "the only type can be shown as finished while its district isn't" with test_tabs {
  (whole, shown) = each(
    ("North, , 5000, ,", "North Day finished 400 5,000 4,600"),
    ("North, , 400, ,", "North Day finished 400 400 0"),
    ("", "North Finished · Day finished 400 400 0"),
  )

  tab = open_with(day_only("{whole}\n{day_finished}"))
  set_cursors(tab, "21:00", "22:00")
  expect tab.texts(css(".districts tbody tr")) == [shown]
}

test "the editor says to add a row for any type that's still to come" with test_tabs {
  tab = open_tab("/")
  tab.click("Paste a count")
  expect tab.has_text(css(".box.expected .hint"), "add a row for any type that's still to come.")
}
