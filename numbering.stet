// Page numbers as a reader sees them.
//
// Everywhere else a page is known by its index, which counts every page from 0, blank or not. The
// page at index 0 is a right-hand page. In a one-sided book they all are, since the backs of its
// sheets aren't pages.

pub type Side = left | right

pub fn side_of(page: Size, one_sided: Bool) -> Side {
  if one_sided or page % 2 == 0 { :right } else { :left }
}

// A page's place in the front matter or in the body. Each of those counts from 1.
pub type Number = front(Int) | body(Int)

pub fn number_of(page: Size, front_pages: Size) -> Number {
  claim match result {
    :front(n) => n == page + 1 and n <= front_pages
    :body(n) => n >= 1 and front_pages + n == page + 1
  }

  if page < front_pages { :front(page + 1) } else { :body(page - front_pages + 1) }
}

pub proof fn no_two_pages_share_a_number(page: Size, other: Size, front_pages: Size) {
  claim if page != other {
    number_of(page, front_pages) != number_of(other, front_pages)
  }
}

// What's printed on a page, and in a reference to it.
pub fn label_of(page: Size, front_pages: Size) -> Text {
  claim result.bytes == label_for(page, front_pages)

  match number_of(page, front_pages) {
    :front(n) => roman(n)
    :body(n) => "{n}"
  }
}

const roman_hundreds: List<Text> = ["", "c", "cc", "ccc", "cd", "d", "dc", "dcc", "dccc", "cm"]
const roman_tens: List<Text> = ["", "x", "xx", "xxx", "xl", "l", "lx", "lxx", "lxxx", "xc"]
const roman_ones: List<Text> = ["", "i", "ii", "iii", "iv", "v", "vi", "vii", "viii", "ix"]

// There's no numeral above m, so larger numbers just repeat it.
fn roman(n: Int) -> Text {
  require n >= 1

  claim result.bytes == in_roman(n)

  thousands = "m".repeat(n / 1000)
  "{thousands}{roman_hundreds[n / 100 % 10]}{roman_tens[n / 10 % 10]}{roman_ones[n % 10]}"
}

pub spec fn is_right_hand(page: Int, one_sided: Bool) -> Bool { one_sided or page % 2 == 0 }

// The front matter is numbered i, ii, iii, and then the body 1, 2, 3.
pub spec fn label_for(page: Int, front_pages: Int) -> [u8] {
  opaque

  if page < front_pages { in_roman(page + 1) } else { signed_decimal(page - front_pages + 1) }
}

spec fn in_roman(n: Int) -> [u8] {
  repeated_byte('m', max(n / 1000, 0))
    + roman_digit(n / 100 % 10, 'c', 'd', 'm')
    + roman_digit(n / 10 % 10, 'x', 'l', 'c')
    + roman_digit(n % 10, 'i', 'v', 'x')
}

spec fn roman_digit(digit: Int, one: u8, five: u8, ten: u8) -> [u8] {
  match digit {
    1..=3 => repeated_byte(one, digit)
    4 => [one, five]
    5..=8 => [five] + repeated_byte(one, digit - 5)
    9 => [one, ten]
    else => []
  }
}
