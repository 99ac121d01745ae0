import ./plain_surveys

fn key(name: Str) -> Text {
  var text = "before"
  add_key(edit text, name)
  text["before".size..]
}

expect key(each("Ames 7", "AMES  7", "\u{200b} Am\u{ad}es\u{a0}\u{feff}\t7 \u{2060}")) == "ames 7"
expect key(each("Ames7", "Ames\u{200b}7", "Ames-7", "Ames 07", "Ámes 7", "Ames 7.")) != "ames 7"
expect key("Ames 1 1") != key("Ames 11") and key("AÑIL") != key("añil") and key("𐐀") == "𐐀"

// Every space and invisible character that counts is in the first plane.
test "each character is dropped, taken as a space, lowered or kept, as in the plain version" {
  set_time_limit(120s)
  for code in 0..0x1_0000 {
    c = Char.of(u32(code)) else continue
    name = "{c}a{c}{c}b {c}"
    expect key(name) == plain_surveys.words_of(name).join(" ")
  }
}
