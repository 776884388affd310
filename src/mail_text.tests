import ./samples { as_first_part, flowed_header, in_base64, quoted_header }

test "a body is read decoded and unwrapped" {
  mail =
    each("{quoted_header}a: =42 C\n", in_base64("a: B C\n", 4, "\n"), "{flowed_header} a: B \r\nC")
  expect read_body(mail) == Body { text: "a: B C\n".bytes, is_utf8: true }
  expect not read_body("Content-Type: text/plain; charset=us-ascii\n\na").is_utf8
}

test "a patch may be in the text, or in a part of its own" {
  (mail, expected) = each(
    ("\na: B\n---\n", true),
    (as_first_part("a", "\na: B\n--a\n\ndiff --git a/f b/f"), true),
    ("\na: B\n-- \nAnn\n", false),
    (as_first_part("a", "\na: B"), false),
  )

  expect has_patch(mail, read_body(mail)) == expected
}
