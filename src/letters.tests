test width {
  ""       => 0
  "I"      => 2
  "WIN"    => 13
  "HERMES" => 26
}

test is_lettering {
  "AZ"  => true
  "Az"  => false
  "A B" => false
  "A]"  => false
  "É"   => false
}

test "each letter is drawn as wide as it's measured" {
  letter = alphabet.bytes[each(0..26)]
  expect rows(letter).size == height
  expect rows(letter).all(row => row.size + 1 == letter_width(letter))
}

test "a stroke narrows down its letter" {
  expect stroke_of('O', :left).possible_letters() == ['C', 'G', 'O', 'Q']
  expect stroke_of('O', :right).possible_letters() == ['D', 'O']
  expect stroke_of('E', :right).possible_letters() == ['C', 'E']
  expect stroke_of('P', :left).description() == "a full upright"
}
