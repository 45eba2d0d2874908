// What's in the editor. Closing the editor keeps it, so that a slip of the hand loses no work.
import router
import extra/code_view { CodeField }
import widgets/dialog
import widgets/toasts
import ../desk
import ../invented/stories { Story }
import ../paste/box { Box }
import ../paste/headings { choice_for, headings_to_mark }
import ../paste/marks { Choice, Mark, mark_of }
import ../paste/reader { Reading, read_count }
import ../paste/source { Source }

pub var is_open = false
var title = ""

// The three tables, in the order of Box's cases.
var texts: List<Text> = ["", "", ""]

// This keeps the mark of a heading that has gone, since it may only be half retyped.
var choices: List<Choice> = []

pub live questions: List<Text> = headings_to_mark(@texts[0], @choices)

// Only the marks that the editor shows are applied, and saved.
live marks: List<Choice> =
  @questions.filter_map(heading => { choice_for(heading, try mark_of(heading, @choices)) })

// The saved count that the draft began from.
var base = Source {}

// This leaves out the title, so that typing one doesn't read a large count again.
live tables = Source {
  batches: @texts[0],
  corrections: @texts[1],
  expected: @texts[2],
  marks: @marks,
}

pub live source = Source { ..@tables, title: @title }
pub live reading: Reading = read_count(@tables)
pub live waiting: List<Text> = @tables.unmarked()
pub live is_changed = @source != @base
pub live is_blank = Box.all.all(box => @source.text(box).is_blank())
pub live is_behind_another_tab = @base != desk.own

task guard_unsaved_work {
  run while @is_changed or desk.has_failed_to_save

  await router.ask_before_leaving("Leave without saving your count?")
}

pub fn open() {
  if not @is_changed { start_from_saved() }
  @is_open = true
}

pub fn close() { @is_open = false }

pub fn set_title(title: Str) { @title = title }

pub fn set_mark(heading: Str, mark: Mark) { @choices.push(choice_for(heading, mark)) }

pub fn mark_rest_as_candidates() { @choices += @tables.with_rest_as_candidates().marks }

fn fill(source: Source) {
  @title = source.title
  @texts = Box.all.map(box => "{source.text(box)}")
  @choices = source.marks
}

fn start_from_saved() {
  @base = desk.own
  fill(desk.own)
}

pub fn chart_it() {
  if @reading is not :sound(_) { return }
  desk.save(@source)
  @base = @source
  @is_open = false
}

pub action discard() {
  skip if running

  if await dialog.confirm("Discard your changes?", accept: "Discard", is_destructive: true) {
    start_from_saved()
  }
}

pub action delete_saved() {
  skip if running

  detail = "It's kept only in this browser, so this can't be undone."
  if await dialog.confirm("Delete your count?", detail, accept: "Delete", is_destructive: true) {
    desk.save(Source {})
    start_from_saved()
    @is_open = false
  }
}

pub action fill_with_example() {
  skip if running

  if @is_blank or await dialog.confirm("Replace all three tables?", accept: "Replace") {
    story = desk.story else Story.mayor
    fill(Source { ..story.source(), title: "{story.title} (invented)" })
  }
}

pub action read_file(box: Box, file: File) {
  queue if running

  text = await Files.read_text(file) else {
    toasts.show("That file isn't UTF-8 text. Save it as CSV, or paste its cells.", kind: :error)
    return
  }

  question = "Replace the {box.label.lower_ascii()}?"
  if @source.text(box).is_blank() or await dialog.confirm(question, accept: "Replace") {
    @texts[Int(box)] = text
  }
}

// What the field draws under a line to mend. In this project, a mark is what a column is given.
pub type Underline = code_view.Mark

// This view is here because only a var's own file can tie a field to it.
pub view Field(box: Box, underlines: [Underline], ...CodeField) {
  // allow(old-index): the three texts never change places.
  <CodeField value={edit @texts[Int(box)]} marks={underlines} .../>
}
