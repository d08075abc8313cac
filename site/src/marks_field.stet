// The field for an arrival's marks, which keeps them in the order that they were written.
//
// A click on an entry puts it back in the field, to be mended. If it's retyped as several,
// MultiSelect puts only the first in its place, and the others at the end. So this keeps the
// entries that followed it behind them, until the mend is over.
//
// MultiSelect doesn't say when a mend begins or ends, but at both it sets the field's text itself:
// to the entry, or to nothing. So the first change after that says where the writing goes. If the
// text was an entry's, that entry is being mended, and otherwise new marks go at the end.
import browser
import widgets/combobox
import ../../share/cars { parse_mark }

pub view MarksField(edit marks: List<combobox.Option>) {
  var text = ""
  var has_typed = false                    // since MultiSelect last set the text
  var following = List<combobox.Option>()  // the entries behind the one that's being mended

  // This hears every change of the text, whoever made it.
  fn follow_text(new_text: Str) {
    if not @has_typed {
      at = @marks.find_where(entry => entry.value == @text)
      @following = if at is some(mended) { copy @marks[mended + 1..] } else { [] }
    }

    @text = new_text
    @has_typed = false  // If the person made this change, on.input comes next and says so.
  }

  // Enter or leaving the field ends a mend, even if there's no text for MultiSelect to clear.
  fn end_if_empty() {
    if @text.is_blank() { @has_typed = false }
  }

  <div class="marks-field" on.input={@has_typed = true}>
    <label for="marks">"Reporting marks"</label>
    <combobox.MultiSelect
      id="marks"
      name="marks"
      placeholder={
        if @has_typed and @following.first() is some(next) {
          "Before {next.label}"
        } else {
          "TILX 4021"
        }
      }
      allows_custom={true}
      options={[]}
      no_options=""
      chosen={@marks}
      on.search={follow_text(value)}
      on.change={@marks = value.sorted_by(entry => @following.has(entry))}
      on.paste={
        // MultiSelect clears the field after such a paste, but the comma says that more follow.
        if event.text.trim().ends_with(",") { @has_typed = true }
      }
      on.keydown.enter={end_if_empty()}
      on.blur={
        // The field stays active while someone looks up the next mark in another window.
        if document.active_element?.id != "marks" { end_if_empty() }
      }
    >
      view chip(typed) {
        {parse_mark(typed.label) else "{typed.label} (not a mark)"}
      }
    </combobox.MultiSelect>
    <small class="muted">
      "Type or paste them in the order they went in, with commas between. The last one ends up in front."
    </small>
  </div>
}
