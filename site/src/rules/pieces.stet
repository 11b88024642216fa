// A piece is known by its name. Linkers write a member of a library as "libc.a(memcpy.o)", and any
// other piece is taken to be the application's own.

pub fn is_library(piece: Str) -> Bool { piece.ends_with(")") and piece.has('(') }

// The library's file name, as in "libc.a".
pub fn library_of(piece: Str) -> Str? {
  if not is_library(piece) { return none }
  without_folders(piece.cut_last('(').0)
}

// The piece's own file name, as in "memcpy.o".
pub fn short_name(piece: Str) -> Str {
  if piece.strip_suffix(")") is some(opened) and opened.cut_last('(').1 is some(member) {
    return member
  }

  without_folders(piece)
}

// A name for each piece, to show them side by side. They're short unless two would be alike.
pub fn names_for(pieces: [Text]) -> List<Text> {
  claim result.size == pieces.size
  claim every i in 0..pieces.size {
    every j in 0..pieces.size { (result[i] == result[j]) == (pieces[i] == pieces[j]) }
  }

  names = pieces.map(piece => "{short_name(piece)}")
  var owners = Map<Text, Text>()
  for i, name in names {
    invariant every j in 0..i { owners.get(names[j]) == pieces[j] }

    if owners.get_or_insert(name, pieces[i]) != pieces[i] { return copy pieces }
  }

  names
}

fn without_folders(path: Str) -> Str {
  name = path.cut_last('/').1 else path
  name.cut_last('\\').1 else name
}

expect library_of("/opt/arm (x86)/lib/libc.a(memcpy.o)") == "libc.a"
expect short_name("/opt/arm (x86)/lib/libc.a(memcpy.o)") == "memcpy.o"
expect library_of("build (2)/main.o") is none
expect short_name(`build\app\main.o`) == "main.o"
