// Reads a customer's statements as they would: from an empty tree, the changes have to follow one
// from another, and end at the tree that they have.
import ./publisher { files_in }

// An edition's text has to begin with a name and its number, as "vat-3" does. No note's may.
pub fn expect_true_statements(customer: Str) {
  var editions = Map<Text, Int>()
  for at, file in files_in("out/{customer}/statements").filter(file => not file.starts_with(".")) {
    expect file.cut('-').0.to_int() == at + 1
    for line in file.lines()[1..] {
      (path, some(change)) = line.cut_text(": ") else continue
      if line.starts_with("  ") or change == "NEEDS ATTENTION" { continue }

      numbers = change.words().filter_map(word => word.to_int())
      expect editions.swap_remove(path)
        == if change.starts_with("added") { none } else { numbers[0] }
      if not change.starts_with("removed") { editions[path] = numbers[numbers.size - 1] }
    }
  }

  in_tree = files_in("out/{customer}/tree").filter_map(file => {
    (path, text) = file.cut('=')
    number = try (try (try text).cut('-').1).cut(' ').0.to_int()
    (Text(path), number)
  })

  expect editions == Map.of_pairs(in_tree)
}
