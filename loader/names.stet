// Finds the columns that a caller's options name.

import ./kinds { Kind }

// The option that a name is in.
pub type NameList = chosen_columns | stated_kinds

pub type NameProblem = no_such_column | listed_twice

pub data BadName { name: Text, problem: NameProblem, list: NameList }

BadName is Shown {
  fn text(self) -> LogLine {
    match @problem {
      :no_such_column => "{@list}: no column is named {@name}"
      :listed_twice => "{@list}: {@name} is listed twice"
    }
  }
}

// For each name that's `wanted`, the number of the first column that has it. Both lists may be as
// long as a file is wide, so neither is searched.
pub fn find_columns(names: [Text], wanted: [Text], list: NameList) -> List<Size> fails BadName {
  if wanted.is_empty() { return [] }

  firsts = first_columns(names)
  var columns = List<Size>(), is_listed = List.filled(names.size, false)
  for name in wanted {
    column = firsts.get(name) else fail BadName { name, problem: :no_such_column, list }
    if is_listed[column] { fail BadName { name, problem: :listed_twice, list } }
    is_listed[column] = true
    columns.push(column)
  }

  columns
}

// Has an item for each of the file's columns, or is empty if no kind is stated.
pub fn place_kinds(names: [Text], pairs: [(Text, Kind)]) -> List<Kind?> fails BadName {
  if pairs.is_empty() { return [] }

  var stated = List<Kind?>.filled(names.size, none)
  for k, column in find_columns(names, pairs.map(pair => pair.0), :stated_kinds) {
    stated[column] = pairs[k].1
  }

  stated
}

fn first_columns(names: [Text]) -> Map<Text, Size> {
  var firsts = Map<Text, Size>()
  for column, name in names {
    if not firsts.has(name) { firsts[name] = column }
  }

  firsts
}
