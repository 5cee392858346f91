test is_word {
  "CAT"   => true
  "CATS"  => true
  "ZILCH" => true
  "CTA"   => false
  "C_T"   => false
  ""      => false
}

expect is_everyday("HOUSE") and not is_everyday("ZILCH")

test "every word is three to five capitals, and is listed once" {
  listed = of_size(3) + of_size(4) + of_size(5)
  expect listed.size == everyday_text.words().list().size + rarer_text.words().list().size
  expect Set.of(listed).size == listed.size
  expect listed.all(word => word.bytes.all(byte => byte is 'A'..='Z'))
}

test "every word in the two files lights a room, and only the first file's are everyday" {
  for word in everyday_text.words() { expect is_word(word) and is_everyday(word) }
  for word in rarer_text.words() { expect is_word(word) and not is_everyday(word) }
}
