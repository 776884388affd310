fn of(fields: Str) -> Heading { read(mime.Headers.parse("{fields}\n\n")) }

test "a reply's subject begins with Re:, after any tags" {
  subject = each(
    "Re: [PATCH] One",
    "rE:x",
    "[list] RE: [PATCH 00/10] Series",
    "[a][b c]\n [PATCH 0/2]Re: x",
    "=?UTF-8?q?Re=3A_=5BPATCH=5D_One?=",
  )

  expect of("Subject: {subject}").kind == :reply
}

test "a cover letter has a leading tag that ends with zeros, a slash and digits" {
  subject = each("[PATCH v2 00/12] x", "[0/0]", "[list] [RFC\t0/3 ] [net] x", "[PATCH 0/2] On Re:")
  expect of("Subject: {subject}").kind == :cover_letter
}

test "a subject with no leading Re: or 0/N tag is neither a reply's nor a cover letter's" {
  subject = each(
    "",
    "Fwd: Re: x",
    "Re : x",
    "Revert: x",
    "[Re: x",
    "[] x",
    "[PATCH 10/12]",
    "[PATCH 01/12]",
    "[PATCH0/2]",
    "[PATCH 0/2 v2]",
    "[PATCH /2]",
    "[PATCH 0/]",
    "[PATCH 0/N]",
    "[PATCH 0/2",
    "x [PATCH 0/2]",
  )

  expect of("Subject: {subject}").kind == :other
}

test "the version is the last number just after a v in the leading tags, or else 1" {
  (subject, version) = each(
    ("[PATCH 1/2] Read v3 files", "1"),
    ("[PATCH v 2 dev] x [v3]", "1"),
    ("[PATCH v2", "1"),
    ("[PATCHV2 1/3] x", "2"),
    ("[v5.10] [PATCH v3 v004 net] [list] x", "4"),
    ("[PATCH v2 ipv6]", "6"),
    ("=?UTF-8?q?=5BPATCH_v10=5D_x?=", "10"),
    ("[v99999999999999999999]", "99999999999999999999"),
  )

  expect of("Subject: {subject}").version == version.bytes
}

test "an id is just what's in the first angle brackets" {
  found = of("Message-Id:\n <A@x> (<b@x>)\nIN-REPLY-TO: Ann's mail <c @x> <d@x>")
  expect found.id == some(copy "A@x".bytes) and found.in_reply_to == some(copy "c @x".bytes)
  expect of(each("Message-ID: a@x", "Message-ID: > <a@x", "References: <a@x>")).id is none
}

test "the sender is the From field's only address" {
  from = each(
    "Bob@X",
    "Bob <bob@x>",
    "bob@x (Eve <eve@x>)",
    "\"Eve <eve@x>\" <bob@x>",
    "=?utf-8?q?Eve_=3Ceve=40x=3E?= <bob@x>",
    "bob@x <bob@x>",
    "Smith, Bob\n <bob@x> (at work)",
    "Bob <bob@x> via the list",
  )

  expect of("From: {from}").sender == some(copy "bob@x".bytes)
}

test "with no address, or with several, there's no sender" {
  from = each(
    "",
    "<>",
    "Bob <bob@x",
    "bob@x, eve@x",
    "Eve <eve@x> Bob <bob@x>",
    "Team: eve@x, bob@x;",
    "bob@x\nFrom: eve@x",
  )

  expect of("From: {from}").sender is none
  expect of("Sender: bob@x").sender is none
}

test "a heading is read below a quoted separator line" {
  expect of_mail(">From ann Thu Jan  7 09:00:00 2027\nSubject: Re: x\n\n").kind == :reply
}
