test "a printed call reads back as itself" (call: Call) { expect Call.parse("{call}") == call }

test "calls are printed as a person would type them" {
  text = each("rename a b/c", "append d 255", "list", "list a", "write 0", "close")
  expect Call.parse(text) is some(call) and "{call}" == text
}

test "anything else isn't a call" {
  text =
    each("", "create", "create e", "create a/", "create a/b/c", "close a", "write 256", "write -1")
  expect Call.parse(text) is none
}
