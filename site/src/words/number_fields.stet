// The fields that take a typed number: what each is called, and what it allows. Stet's notice of a
// refused number names the field only by its label, so a label has to end in its field's `word`.
import ../rules/clauses { greatest_amount, least_amount, longest_wait, shortest_wait }

pub table NumberField | word: Str {
  stake               | "Stake"
  amount              | "amount"
  months              | "months"
}

// `owner` is what the field is part of, such as "Clause 2 condition".
pub fn NumberField.label_in(self, owner: Str) -> Text { "{owner} {@word}" }

pub fn field_with_label(label: Str) -> NumberField? {
  NumberField.all.first_where(field => label.words().list().last() == field.word)
}

pub fn NumberField.rule(self) -> Text {
  match self {
    :stake => "Enter a whole number of dinars, 0 or more."
    :amount => "Enter a whole number from {least_amount} to {greatest_amount.with_commas()}."
    :months => "Enter from {shortest_wait} to {longest_wait} months."
  }
}

test "a field is known by its label, whatever it's part of" (field: NumberField, owner: Text) {
  expect field_with_label(field.word) == field and field_with_label(field.label_in(owner)) == field
}

expect field_with_label("Stake slider") is none and field_with_label("") is none
