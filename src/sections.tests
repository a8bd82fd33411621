fn written(lines: [Text]) -> Text {
  var bytes = List<u8>()
  write(
    "Title",
    part => bytes.extend(part),
    add_line => {
      for line in lines { add_line(line) }
    },
  )

  bytes.into_text() else panic("the section isn't text")
}

test "a section indents its lines, or says that it has none" {
  expect written([]) == "\nTitle: none\n"
  expect written(["a", "b"]) == "\nTitle:\n  a\n  b\n"
}

test "a long section loses and repeats nothing, wherever a batch ends" {
  long = "x".repeat(batch_size - each(0..20))
  expect written([long]) == "\nTitle:\n  {long}\n"
  expect written([long, "a", long, "b"]) == "\nTitle:\n  {long}\n  a\n  {long}\n  b\n"
}
