// The field for an arrival's marks, which keeps them in the order that they were written.
//
// When an entry is retyped as several, MultiSelect puts only the first in its place, and the others
// at the end. So this keeps the entries that followed it behind them, until the mend is over.
import browser
import widgets/combobox
import ../../share/cars { parse_mark }

pub view MarksField(edit marks: List<combobox.Option>) {
  var text = ""

  // Whether MultiSelect put that text there. It does so with an entry that's to be mended, and it
  // empties the field when the writing is over. Either way, that's the place for what comes next.
  var is_new_place = true
  var following = List<combobox.Option>()

  fn follow_text(new_text: Str) {
    if @is_new_place {
      at = @marks.find_where(entry => entry.value == @text)
      @following = if at is some(mended) { copy @marks[mended + 1..] } else { [] }
    }

    @text = new_text
    @is_new_place = true  // If it was typed, on.input comes next and takes this back.
  }

  // MultiSelect says nothing if the writing ends with the field already empty.
  fn end_if_empty() {
    if @text.is_blank() { @is_new_place = true }
  }

  <div class="marks-field" on.input={@is_new_place = false}>
    <label for="marks">"Reporting marks"</label>
    <combobox.MultiSelect
      id="marks"
      name="marks"
      placeholder={
        if not @is_new_place and @following.first() is some(next) {
          "Before {next.label}"
        } else {
          "TILX 4021"
        }
      }
      allows_custom={true}
      options={[]}
      no_options=""
      chosen={@marks}
      on.search={follow_text(value)}
      on.change={@marks = value.sorted_by(entry => @following.has(entry))}
      on.paste={if event.text.trim().ends_with(",") { @is_new_place = false }}
      on.keydown.enter={end_if_empty()}
      on.blur={
        // The field stays active while someone looks up the next mark in another window.
        if document.active_element?.id != "marks" { end_if_empty() }
      }
    >
      view chip(typed) {
        {parse_mark(typed.label) else "{typed.label} (not a mark)"}
      }
    </combobox.MultiSelect>
    <small class="muted">
      "Type or paste them in the order they went in, with commas between. The last one ends up in front."
    </small>
  </div>
}
