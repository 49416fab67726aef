// The lemmas behind the claims in lists.stet.
part of lists

proof fn two_filters_are_one(rows: [Listed], person_id: Str, called: Weather?, task: Task) {
  claim rows
      .filter(row => row.item.details.owner_id == person_id)
      .filter(row => task_for(row, called) == task)
    == rows.filter(row => is_due(row.item.details, person_id, called, task))

  if rows.size > 0 {
    two_filters_are_one(rows[..rows.size - 1], person_id, called, task)
  }
}

proof fn right_rows_make_a_right_list(
  list: Checklist,
  rows: [Listed],
  db: State,
  fair_id: Text,
  called: Weather?,
) {
  require called == db.fairs.row(fair_id)?.call?.weather
  require rows.all_distinct(row => row.item.id)
  require every item: Arrangement {
    item.is_saved(db, fair_id) == any row in rows { row.item == item }
  }

  require every task: Task {
    list.section(task) == rows.filter(row => is_due(row.item.details, list.person.id, called, task))
  }

  claim list.is_right(db, fair_id)

  prove every item: Arrangement {
    every task: Task {
      list.section(task).count(row => row.item == item)
        == if item.is_saved(db, fair_id) and is_due(item.details, list.person.id, called, task) {
          1
        } else {
          0
        }
    }
  } by {
    a_due_row_is_kept_once(rows, item, list.person.id, called, task)
  }
}

proof fn a_due_row_is_kept_once(
  rows: [Listed],
  item: Arrangement,
  person_id: Str,
  called: Weather?,
  task: Task,
) {
  require rows.all_distinct(row => row.item.id)

  spec is_there = any row in rows { row.item == item }
  spec kept = rows.filter(row => is_due(row.item.details, person_id, called, task))
  claim kept.count(row => row.item == item)
    == if is_there and is_due(item.details, person_id, called, task) { 1 } else { 0 }

  if rows.size > 0 {
    a_due_row_is_kept_once(rows[..rows.size - 1], item, person_id, called, task)
  }
}

proof fn only_its_owner_lists_it(list: Checklist, db: State, fair_id: Text, item: Arrangement) {
  require list.is_right(db, fair_id) and item.is_saved(db, fair_id)
  claim list.times_listed(item) == if list.person.id == item.details.owner_id { 1 } else { 0 }

  prove list.times_listed(item)
    == list.section(:confirm).count(row => row.item == item)
      + list.section(:cancel).count(row => row.item == item)
      + list.section(:hold).count(row => row.item == item)
}
