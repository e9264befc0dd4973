// Finds the columns that a caller's options name.

import ./kinds { Kind, stated_at }

// The option that a name is in.
pub type NameList = chosen_columns | stated_kinds

pub type NameProblem = no_such_column | listed_twice

pub data BadName { name: Text, problem: NameProblem, list: NameList }

BadName is Shown {
  fn text(self) -> LogLine {
    match @problem {
      :no_such_column => "{@list}: no column is named {@name}"
      :listed_twice => "{@list}: {@name} is listed twice"
    }
  }
}

// Whether this is the first column that has the name.
pub spec fn is_named(names: [Text], column: Int, name: Text) -> Bool {
  0 <= column < names.size and names[column] == name and every k in 0..column { names[k] != name }
}

// What's wrong with entry `k` of a list of names.
pub spec fn problem_at(names: [Text], wanted: [Text], k: Int) -> NameProblem? {
  require 0 <= k < wanted.size

  if not names.has(wanted[k]) { return :no_such_column }
  if any i in 0..k { wanted[i] == wanted[k] } { :listed_twice } else { none }
}

// For each name that's `wanted`, the number of the first column that has it. Both lists may be as
// long as a file is wide, so neither is searched.
pub fn find_columns(names: [Text], wanted: [Text], list: NameList) -> List<Size> fails BadName {
  claim if succeeds {
    result.size == wanted.size and every k, name in wanted {
      is_named(names, result[k], name) and problem_at(names, wanted, k) is none
    }
  }

  // It fails on the earliest entry that's wrong.
  claim if fails BadName(bad) {
    bad.list == list and any k in 0..wanted.size {
      bad.name == wanted[k]
        and problem_at(names, wanted, k) == bad.problem
        and every i in 0..k { problem_at(names, wanted, i) is none }
    }
  }

  if wanted.is_empty() { return [] }

  firsts = first_columns(names)
  var columns = List<Size>(), is_listed = List.filled(names.size, false)
  for k, name in wanted {
    invariant columns.size == k and every i in 0..k {
      is_named(names, columns[i], wanted[i]) and problem_at(names, wanted, i) is none
    }

    invariant every i in 0..names.size { is_listed[i] == columns.has(i) }

    column = firsts.get(name) else fail BadName { name, problem: :no_such_column, list }
    if is_listed[column] { fail BadName { name, problem: :listed_twice, list } }
    is_listed[column] = true
    columns.push(column)
  }

  columns
}

// Has an item for each of the file's columns, or is empty if no kind is stated.
pub fn place_kinds(names: [Text], pairs: [(Text, Kind)]) -> List<Kind?> fails BadName {
  // Each pair's kind goes to the first column of its name, and no other column has one.
  claim if succeeds {
    result.size <= names.size and every column in 0..names.size {
      (every pair in pairs {
        if is_named(names, column, pair.0) { stated_at(result, column) == pair.1 }
      })
        and (stated_at(result, column) is none
          or any pair in pairs { is_named(names, column, pair.0) })
    }
  }

  if pairs.is_empty() { return [] }

  var stated = List<Kind?>.filled(names.size, none)
  columns = find_columns(names, pairs.map(pair => pair.0), :stated_kinds)
  for k, column in columns { stated[column] = pairs[k].1 }

  stated
}

fn first_columns(names: [Text]) -> Map<Text, Size> {
  claim every name in names { result.has(name) }
  claim every name, column in result { is_named(names, column, name) }

  var firsts = Map<Text, Size>()
  for column, name in names {
    if not firsts.has(name) { firsts[name] = column }
  }

  firsts
}
