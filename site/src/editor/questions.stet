// Asks what each unknown heading among the batches is.
import ../paste/marks { Mark, mark_of }
import ./draft

pub view Questions() {
  // This takes the focus when its button goes.
  <fieldset class="questions" tabindex="-1">
    <legend>"What is each of these columns?"</legend>
    for i, heading in draft.questions key i {
      mark = mark_of(heading, draft.source.marks)
      <label class.waiting={mark is none}>
        <span>{heading}</span>
        <select
          value={mark}
          on.change={if value is some(chosen) { draft.set_mark(heading, chosen) }}
        >
          <option value="" disabled>"Choose…"</option>
          for choice in Mark.all { <option value={choice.name}>{choice.label}</option> }
        </select>
      </label>
    }
    if not draft.waiting.is_empty() {
      <button class="small" on.click={draft.mark_rest_as_candidates()}>
        "Mark the rest as candidates"
      </button>
    }
  </fieldset>
}
