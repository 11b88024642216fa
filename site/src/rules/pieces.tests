table Word | text: Str {
  plain    | "can"
  numbered | " (1)"
  nested   | "(a (b))"
  suffix   | ".o"
}

fn name_of(words: [Word]) -> Text { words.map(it => "{it.text}").join("") }

test "a member's names are those that it was written from, whatever brackets they have" (
  folders: List<List<Word>>,
  library: List<Word>,
  member: List<Word>,
) {
  file = "lib{name_of(library)}.a"
  archive = folders.map(it => "{name_of(it)}/").join("") + file
  piece = "{archive}({name_of(member)})"
  expect archive_of(piece) == archive
  expect library_of(piece, Set()) == file and short_name(piece) == name_of(member)
}
