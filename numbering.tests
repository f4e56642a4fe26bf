test label_of {
  0, 0   => "1"
  0, 4   => "i"
  3, 4   => "iv"
  4, 4   => "1"
  103, 4 => "100"
}

test roman {
  9    => "ix"
  14   => "xiv"
  49   => "xlix"
  99   => "xcix"
  444  => "cdxliv"
  1988 => "mcmlxxxviii"
  4000 => "mmmm"
}

expect side_of(0, one_sided: false) == :right and side_of(1, one_sided: false) == :left
expect side_of(0, one_sided: true) == :right and side_of(1, one_sided: true) == :right

table numeral_value(numeral: u8) -> Int {
  'i'  => 1
  'v'  => 5
  'x'  => 10
  'l'  => 50
  'c'  => 100
  'd'  => 500
  else => 1000
}

test "a Roman numeral reads back as its number" {
  for n in 1..=5000 {
    values = roman(n).bytes.map(numeral => numeral_value(numeral))
    var total = 0
    for at, value in values {
      is_subtracted = values.get(at + 1) is some(next) and next > value
      total += if is_subtracted { -value } else { value }
    }

    expect total == n
  }
}
