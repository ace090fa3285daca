// The other forms that fit a statement's notes just as well.
import ./form { Form, all_forms }
import ./passage { Note }
import ./row { Row }
import ./trace { Cost, Part, Role, Statement, no_cost }
import ./walk { Ground, Walk, last_first_step }

// `notes` are those of the statement's trace.
pub fn alternatives(row: Row, statement: Statement, notes: [Note]) -> List<Form> {
  ground = Ground(row, statement.notes_in(notes))
  limit = Part.statement(statement).cost()
  all_forms().filter(form => form != statement.form and fits(ground, form, limit))
}

fn fits(ground: Ground, form: Form, limit: Cost) -> Bool {
  for first in 0..=last_first_step {
    if can_finish(ground, Walk(form, 0, first), limit) { return true }
  }

  false
}

fn can_finish(ground: Ground, walk: Walk, limit: Cost) -> Bool {
  if walk.at == ground.size() {
    return walk.can_end(0) and walk.cost(0, no_cost).is_at_most(limit)
  }

  Role.all.any(role => walk.after(role, ground) is some(next) and can_finish(ground, next, limit))
}
