// The calls that a tester's benchmark makes. Each line of a workload is one, as in
//
//     read @390 16K 4K  # a file, an offset and a length
import ./lines
import ./units { ByteCount }

// A file that the workload created, or one of the volume's own.
pub type FileName = created(name: Text) | own(number: Int)

pub FileName is Shown {
  fn text(self) -> Text {
    match self {
      :created(name) => name
      :own(number) => "@{number}"
    }
  }
}

pub type Call =
  | create(name: Text)
  | append(file: FileName, bytes: Size)
  | read(file: FileName, offset: Size, length: Size?)  // with no length, to the file's end
  | delete(file: FileName)
  | wait

pub table Problem | message: Str {
  not_utf8        | "the line isn't UTF-8"
  unknown_call    | "expected create, append, read, delete or wait"
  bad_create      | "expected create NAME"
  bad_append      | "expected append FILE SIZE"
  bad_read        | "expected read FILE, or read FILE OFFSET LENGTH"
  bad_delete      | "expected delete FILE"
  bad_wait        | "expected nothing after wait"
  bad_name        | "a name can't start with @"
  bad_number      | "expected a file's number after @, as in @390"
  bad_size        | "a size must be like 4096, 64K or 1.5G"
}

// Returns none for a line that's blank, or only a comment.
pub fn parse_line(line: [u8]) -> Call? {
  text = line.utf8() else fail Problem.not_utf8
  match lines.words_of(text) {
    [] => none
    ["create", name] if name.starts_with("@") => fail Problem.bad_name
    ["create", name] => :create(name)
    ["create", ..] => fail Problem.bad_create
    ["append", file, size] => :append(parse_file(file), parse_size(size))
    ["append", ..] => fail Problem.bad_append
    ["read", file] => :read(parse_file(file), 0, none)
    ["read", file, offset, size] => :read(parse_file(file), parse_size(offset), parse_size(size))
    ["read", ..] => fail Problem.bad_read
    ["delete", file] => :delete(parse_file(file))
    ["delete", ..] => fail Problem.bad_delete
    ["wait"] => :wait
    ["wait", ..] => fail Problem.bad_wait
    else => fail Problem.unknown_call
  }
}

fn parse_file(word: Str) -> FileName {
  digits = word.strip_prefix("@") else return :created(word)
  :own(digits.parse_digits(10) else fail Problem.bad_number)
}

fn parse_size(word: Str) -> Size { ByteCount.read(word)?.bytes else fail Problem.bad_size }
