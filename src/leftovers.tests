import ./samples { multipart }

fn found(message: Str, key: Text = "Id") -> Text? {
  first_key(message, aliases.parse("").dropping([key]))?.utf8_lossy()
}

test "a flowed text is judged by its unwrapped lines" {
  header = "Content-Type: text/plain; format=flowed\n\n"
  expect found("{header}It has the wrong \nId: see above\n") is none
  expect found("{header}{each(" Id: 1", "Id \n: 1")}\n") == "Id"
}

test "a key with a blank at either end matches nothing" {
  expect found("\n Id: 1\nId : 2\n", each(" Id", "Id ")) is none
}

test "a Date line that begins the text counts, though the header's doesn't" {
  expect found("date: x\n\nDate: y\n", "date") == "Date"
}

test "a key is found below any number of attached mails" {
  encoding = each("8bit", "quoted-printable")
  wrapper = "Content-Type: message/rfc822\nContent-Transfer-Encoding: {encoding}\n\n"
  expect found("{wrapper.repeat(each(1, 99, 100, 101, 1000))}\nId: 1\n") == "Id"
}

test "the first key is the one in the earliest part, even inside an attached mail" {
  attached = "Content-Type: message/rfc822\nContent-Transfer-Encoding: quoted-printable\n\n\nID: 1"
  expect found(multipart("b", ["\nA note", attached, "\nid: 2"])) == "ID"
}
