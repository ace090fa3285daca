// Hexachordal combinatoriality. Two forms are partners if their first halves, of six notes each,
// together supply all twelve pitches.
import ./form { Form, Kind, all_forms }
import ./pitch { Pitch }
import ./row { Row }

spec fn opens_with(row: Row, form: Form, pitch: Pitch) -> Bool {
  any step in 0..6 { row.at(form.cell(step)) == pitch }
}

spec fn are_partners(row: Row, a: Form, b: Form) -> Bool {
  every pitch: Pitch { opens_with(row, a, pitch) or opens_with(row, b, pitch) }
}

fn is_early(row: Row, form: Form, pitch: Pitch) -> Bool {
  claim result == opens_with(row, form, pitch)

  form.step_of(row, pitch) < 6
}

fn completes(row: Row, a: Form, b: Form) -> Bool {
  claim result == are_partners(row, a, b)

  for pitch in 0..12 {
    if not is_early(row, a, pitch) and not is_early(row, b, pitch) { return false }
  }

  true
}

pub fn partners_of(row: Row, form: Form) -> List<Form> {
  claim every other: Form { result.has(other) == are_partners(row, form, other) }
  claim result.all_distinct(other => other)

  all_forms().filter(other => completes(row, form, other))
}

// The list is never empty, since a form's second half is how its own retrograde begins.
pub proof fn a_form_fits_its_retrograde(row: Row, form: Form) {
  claim are_partners(row, form, form.reversed())

  prove every pitch: Pitch {
    is_early(row, form, pitch) != is_early(row, form.reversed(), pitch)
  }
}

// The kinds of form, besides the retrograde that every row has, among the top row's partners.
// A row that has all three is called all-combinatorial.
pub fn special_kinds(row: Row) -> List<Kind> {
  claim every kind: Kind {
    result.has(kind)
      == (kind != :retrograde and any other: Form {
        other.kind == kind and are_partners(row, form.top_row, other)
      })
  }

  claim result.all_distinct(kind => kind)

  partners = partners_of(row, form.top_row)
  Kind.all.filter(kind => kind != :retrograde and partners.any(partner => partner.kind == kind))
}
