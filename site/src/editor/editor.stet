// The dialog in which a count is pasted. It's checked as it's typed.
import uploads
import widgets/dialog
import ../desk
import ../paste/box { Box }
import ../paste/reader { Problem }
import ../paste/source { Source }
import ../words
import ./draft { Underline }
import ./preview { describe, doubts_about }
import ./questions { Questions }

const most_problems_listed = 4

table hint(box: Box) -> Str {
  :batches     => "A column for each candidate. Type, Blank and Total are optional. Batch numbers may start again in each district. Without dates, times run from 17:00 until noon the next day."
  :corrections => "Optional. The batch's whole new figures. Add District or Type to refile it. If batches share a name, District says which one you mean. In such a count, a move to another district has to repeat the votes."
  :expected    => "Each district's Expected total, or what it has Left at a time: a number, unknown or finished. Type is optional. If you use it, add a row for any type that's still to come. To revise a row, add one with a later time."
}

table example(box: Box) -> Str {
  :batches     => "Time, Batch, District, Type, Okafor, Lindqvist, Blank\n21:05, H-1, Harbor, Mail, 412, 380, 3"
  :corrections => "Time, Batch, Okafor, Lindqvist, Blank, Note\n03:00, H-1, 380, 412, 3, Swapped"
  :expected    => "District, Type, Expected, Left, Time\nHarbor, , 11200\nHarbor, Mail, , 90, 02:30\nOld Town, , , finished, 03:00"
}

live problems: List<Problem> = match draft.reading {
  :flawed(found) if not draft.is_blank => found
  else => []
}

pub view Editor() {
  <dialog.Dialog class="editor" aria-label="Your count" on.close={draft.close()}>
    <div class="top">
      <div>
        <h2>"Your count"</h2>
        <p class="muted">
          "Paste from a spreadsheet, with the headings. It stays in this browser. "
          "To leave a table by keyboard, press Escape and then Tab."
        </p>
      </div>
      <button class="small" on.click={draft.fill_with_example()}>"Fill with an example"</button>
    </div>
    <div class="boxes">
      <label class="title">
        "Contest"
        <input
          autofocus
          placeholder="Mayor"
          value={draft.source.title}
          on.input={draft.set_title(value)}
        />
      </label>
      for box in Box.all { <PasteBox box={box}/> }
    </div>
    <Status/>
    <Buttons/>
  </dialog.Dialog>
}

view PasteBox(box: Box) {
  live mine = @problems.filter(problem => problem.box == box)
  live lines = draft.source.text(box).lines()
  live underlines = @mine.map(it => Underline {
    line: it.line,
    start: 0,
    end: @lines.get(it.line - 1)?.size else 0,
  })

  <section class="box {box.name}">
    <div class="box-head">
      <h3>{box.label}</h3>
      <uploads.FileButton
        class="small ghost"
        aria-label="Open a file of {box.label.lower_ascii()}"
        accept=".csv,.tsv,.txt"
        multiple={false}
        on.files={for file in value { draft.read_file(box, file) }}
      >
        "Open a file"
      </uploads.FileButton>
    </div>
    <p class="hint">{hint(box)}</p>
    <draft.Field
      box={box}
      underlines={@underlines}
      aria-label={box.label}
      aria-invalid={not @mine.is_empty()}
      placeholder={example(box)}
      // Escape frees Tab to leave the field, so here it mustn't close the dialog.
      on.keydown.escape={event.prevent_default()}
    />
    <ul class="problems">
      for i, problem in @mine[..min(@mine.size, most_problems_listed)] key i {
        <li>"Line {problem.line}: {problem.message}"</li>
      }
      if @mine.size > most_problems_listed {
        <li>"And {@mine.size - most_problems_listed} more."</li>
      }
    </ul>
    if box == :batches and not draft.questions.is_empty() { <Questions/> }
  </section>
}

view Status() {
  <div class="findings" role="status">
    if draft.reading is :sound(count) {
      <p>{describe(count)}</p>
      for doubt in doubts_about(count) { <p class="warning">{doubt}</p> }
    } else if not @problems.is_empty() {
      <p class="danger">
        "Mend {words.many(@problems.size, "line", "lines")} to chart this count."
      </p>
    }
    if not draft.waiting.is_empty() {
      <p class="warning">
        "Mark each column to chart this count. Waiting: {draft.waiting.join(", ")}."
      </p>
    }
    if draft.is_behind_another_tab {
      <p class="warning">
        "Your count was changed in another tab. Charting this one will replace it."
      </p>
    }
  </div>
}

view Buttons() {
  <div class="buttons">
    if desk.own != (Source {}) {
      <button class="ghost" on.click={draft.delete_saved()}>"Delete my count"</button>
    }
    if draft.is_changed {
      <button class="ghost" on.click={draft.discard()}>"Discard changes"</button>
    }
    <button class="end" on.click={draft.close()}>"Close"</button>
    <button class="primary" disabled={draft.reading is not :sound(_)} on.click={draft.chart_it()}>
      "Chart this count"
    </button>
  </div>
}
