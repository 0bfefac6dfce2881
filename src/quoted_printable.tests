import smtp

test encode {
  ""              => ""
  "Café\n2 = 2"   => "Caf=C3=A9\r\n2 =3D 2"
  "a  \nb\t\nc\t" => "a =20\r\nb=09\r\nc=09"
  "a\tb\x7f\0"    => "a\tb=7F=00"
  "a \r\n"        => "a =0D\r\n"
}

test "a long line is broken where smtp's encoder breaks it" {
  text = "x".repeat(each(70..160)) + each("", "\n", "=\n", "éy", " \n", " y\nz")
  expect encode(text) == smtp.quoted_printable(text)
}

// That one takes CR for part of a line end. No story has one, as its lines have been tidied.
test "any text with no CR is encoded as smtp encodes it" (bytes: List<u8>) {
  text = bytes.filter(byte => byte != '\r')
  expect encode(text) == smtp.quoted_printable(text)
}

test "no line is too long for mail" (text: List<u8>, indent: u8) {
  wire = encode(concat([" ".repeat(indent), text]))
  expect wire.is_ascii() and wire.split_text("\r\n").all(line => line.size <= 76)
}
