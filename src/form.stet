// A dialog of text fields. What its answers are for is up to the caller.
import unicode
import extra/term_ui as ui
import ./look
import ./printable { has_control }

// An answer is read by its field's name. No form has two fields with the same one.
pub type FieldName =
  | name
  | community
  | catalog_number
  | title
  | year
  | medium
  | size
  | words
  | destination
  | buyer
  | query
  | signature

table Shape     | max_rows: Size {
  line          | 1
  wrapping_line | 10
  several_lines | 10
}

pub type Field {
  name: FieldName,
  label: Text,
  initial: Text,
  value: Text,
  shape: Shape = :line,
  is_printed: Bool = false,
}

pub fn field(name: FieldName, label: Str, value: Str = "") -> Field {
  Field { name, label, initial: value, value }
}

// It's still one line, but can be read without scrolling.
pub fn Field.wrapping(take self) -> Field { Field { ..self, shape: :wrapping_line } }

pub fn Field.with_several_lines(take self) -> Field { Field { ..self, shape: :several_lines } }

// The form isn't submitted while such a field has a control character, which a paste can bring.
pub fn Field.printed(take self) -> Field { Field { ..self, is_printed: true } }

pub type Form {
  title: Text,
  advice: Text,
  // What Enter does in the last field.
  action: Text,
  fields: List<Field>,
  pub problem: Text = "",
  // What the fields held when the worker was warned that leaving would lose it.
  warned_about: List<Text>? = none,
}

pub type Outcome = open | submitted | canceled

pub fn Form.new(
  title: Str,
  take fields: List<Field>,
  advice: Str = "",
  action: Str = "save",
) -> Form {
  Form { title, advice, action, fields }
}

// Returns the field as it has been filled in.
pub fn Form.field_named(self, name: FieldName) -> read Field {
  @fields.first_where(each => each.name == name)
    else panic("a form is asked only for its own fields")
}

// Returns what's in the field, without spaces around it.
pub fn Form.answer(self, name: FieldName) -> Text { unicode.trim(@exact_answer(name)) }

pub fn Form.exact_answer(self, name: FieldName) -> Str { @field_named(name).value }

// Typing can't be got back, so it takes two tries to leave it behind.
fn Form.try_to_leave(edit self) -> Bool {
  values = @fields.map(each => each.value)
  if @fields.all(each => each.value == each.initial) or @warned_about == values { return true }
  @warned_about = values
  @problem = "This isn't saved. Press that key again to discard it."
  false
}

fn Form.try_to_submit(edit self) -> Bool {
  at = @fields.find_where(each => each.is_printed and has_control(each.value)) else return true
  @problem = "\"{@fields[at].label}\" has a control character in it, which can't be printed."
  false
}

pub fn Form.show(edit self) -> Outcome {
  var outcome = Outcome.open
  title = copy @title
  ui.dialog("form", title, width: :fixed(72), () => {
    if not @advice.is_empty() {
      ui.text(@advice)
      look.blank_line()
    }

    for at in 0..@fields.size {
      if @show_field(at) {
        if at + 1 < @fields.size {
          ui.focus("field {at + 1}")
        } else if @try_to_submit() {
          outcome = :submitted
        }
      }
    }

    ui.text(@problem, style: ui.theme().error)
    enter = if @fields.size > 1 { "next field, then {@action}" } else { @action }
    new_line = if @fields.any(each => each.shape is :several_lines) {
      "   Ctrl-J new line"
    } else {
      ""
    }

    ui.label("Enter {enter}{new_line}   Esc cancel", style: ui.theme().muted)
    if ui.is_pressed(:escape) and @try_to_leave() { outcome = :canceled }
    if ui.is_pressed(:char('c'), mods: :ctrl) and @try_to_leave() { outcome = :canceled }
  })

  outcome
}

// Returns true when Enter is pressed in the field.
fn Form.show_field(edit self, at: Size) -> Bool {
  var is_entered = false
  edit shown = @fields[at]
  if shown.shape is :several_lines {
    ui.label("{shown.label}:", style: ui.theme().muted)
    return ui.text_input("field {at}", edit shown.value, max_rows: shown.shape.max_rows)
  }

  ui.row(gap: 1, () => {
    ui.label("{shown.label}:", style: ui.theme().muted, width: :fixed(22))
    is_entered = ui.text_input("field {at}", edit shown.value, max_rows: shown.shape.max_rows)
  })

  // An input that wraps also takes line breaks, whether they're typed or pasted.
  if shown.value.has('\n') { shown.value = shown.value.replace("\n", " ") }

  is_entered
}
