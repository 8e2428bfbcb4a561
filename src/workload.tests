test "each kind of call is read" {
  expect parse_line("create doc") == :create("doc")
  expect parse_line("append doc 1.5K") == :append(:created("doc"), 1536)
  expect parse_line("read @390") == :read(:own(390), 0, none)
  expect parse_line("read doc 16K 0") == :read(:created("doc"), 16_384, 0)
  expect parse_line("delete @007") == :delete(:own(7))
  expect parse_line("wait") == :wait
}

test "a name is any word that doesn't start with @" {
  name = each("390", "a@b", "wait", "పత్రం")
  expect parse_line("create {name}") == :create(name)
  expect parse_line("delete {name}") == :delete(:created(name))
}

test "comments and blank lines aren't calls" {
  expect parse_line(each("", " \t", "# wait")) is none
  expect parse_line("\tcreate  doc#1 # a comment") == :create("doc")
}

test "a malformed line gets its reason" {
  expect parse_line([0xff]) fails :not_utf8
  expect parse_line(each("rename a b", "Wait")) fails :unknown_call
  for line in ["create", "create a b"] { expect parse_line(line) fails :bad_create }
  for line in ["append a", "append a 4 K"] { expect parse_line(line) fails :bad_append }
  for line in ["read", "read a 0", "read a 0 1 2"] { expect parse_line(line) fails :bad_read }
  for line in ["delete", "delete a b"] { expect parse_line(line) fails :bad_delete }
  expect parse_line("wait 1h") fails :bad_wait
  expect parse_line("create @1") fails :bad_name
  for file in ["@", "@doc", "@-1", "@+1"] { expect parse_line("read {file}") fails :bad_number }
  for size in ["-1", "0.5", "1K..2K"] { expect parse_line("append a {size}") fails :bad_size }
}
