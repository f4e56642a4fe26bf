// Page numbers as a reader sees them.
//
// Everywhere else a page is known by its index, which counts every page from 0, blank or not. The
// page at index 0 is a right-hand page.

pub type Side = left | right

pub fn side_of(page: Size) -> Side {
  if page % 2 == 0 { :right } else { :left }
}

// A page's place in the front matter or in the body. Each of those counts from 1.
pub type Number = front(Int) | body(Int)

pub fn number_of(page: Size, front_pages: Size) -> Number {
  claim match result {
    :front(n) => n == page + 1 and n <= front_pages
    :body(n) => n >= 1 and front_pages + n == page + 1
  }

  if page < front_pages { :front(page + 1) } else { :body(page - front_pages + 1) }
}

pub proof fn no_two_pages_share_a_number(page: Size, other: Size, front_pages: Size) {
  claim if page != other {
    number_of(page, front_pages) != number_of(other, front_pages)
  }
}

// What's printed on a page, and in a reference to it.
pub fn label_of(page: Size, front_pages: Size) -> Text {
  match number_of(page, front_pages) {
    :front(n) => roman(n)
    :body(n) => "{n}"
  }
}

const roman_hundreds: List<Text> = ["", "c", "cc", "ccc", "cd", "d", "dc", "dcc", "dccc", "cm"]
const roman_tens: List<Text> = ["", "x", "xx", "xxx", "xl", "l", "lx", "lxx", "lxxx", "xc"]
const roman_ones: List<Text> = ["", "i", "ii", "iii", "iv", "v", "vi", "vii", "viii", "ix"]

// There's no numeral above m, so larger numbers just repeat it.
fn roman(n: Int) -> Text {
  require n >= 1

  thousands = "m".repeat(n / 1000)
  "{thousands}{roman_hundreds[n / 100 % 10]}{roman_tens[n / 10 % 10]}{roman_ones[n % 10]}"
}
