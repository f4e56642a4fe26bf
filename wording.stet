// Chooses the words for a reference, once it's known where it and its target are.

import ./numbering

// Where a target's page is, for someone who is reading the reference. Each relation leads to just
// one page, so a wording that's true names the page as surely as its number does. In a one-sided
// book, no page is facing or overleaf.
pub type Relation =
  | same_page
  | facing_page  // The other page of the open book, whether that's to the left or the right.
  | overleaf     // The back of a right-hand page.
  | next_page
  | previous_page

pub data Wording { when: Relation, text: Text }

// A reference is printed as the first of its alternatives that's true. If none is, it's printed as
// the target's page number, between `before` and `after`.
pub data Reference {
  target: Text,
  before: Text = "page ",
  after: Text = "",
  alternatives: List<Wording> = [],
}

// The indexes of the pages that a reference's first and last words are on, and of its target's.
pub data Sightline { first_page: Size, last_page: Size, target_page: Size }

fn Relation.holds(self, page: Size, target_page: Size, one_sided: Bool) -> Bool {
  claim result == is_true(self, page, target_page, one_sided)

  is_next = target_page == page + 1
  is_previous = target_page == page - 1
  is_left = numbering.side_of(page, one_sided) is :left

  match self {
    :same_page => target_page == page
    :facing_page | :overleaf if one_sided => false  // Both are the back of a sheet.
    :facing_page => if is_left { is_next } else { is_previous }
    :overleaf => is_next and not is_left
    :next_page => is_next
    :previous_page => is_previous
  }
}

// A reference that's split between two pages is read from both, and no relation is true of both.
fn Relation.fits(self, sightline: Sightline, one_sided: Bool) -> Bool {
  claim result == is_true_throughout(self, sightline, one_sided)

  sightline.first_page == sightline.last_page
    and @holds(sightline.first_page, sightline.target_page, one_sided)
}

pub fn Reference.numbered(self, label: Str) -> Text { @before + label + @after }

// The wording with the fewest bytes, taking 1 as the number. An earlier alternative wins a tie.
pub fn Reference.shortest(self) -> Text {
  var shortest = @numbered("1")
  for wording in reverse @alternatives {
    if wording.text.size <= shortest.size { shortest = wording.text }
  }

  shortest
}

pub fn Reference.text_for(
  self,
  sightline: Sightline,
  front_pages: Size,
  one_sided: Bool = false,
) -> Text {
  claim result.bytes == right_text(self, sightline, front_pages, one_sided)

  first_true = @alternatives.first_where(wording => wording.when.fits(sightline, one_sided))
  if first_true is some(wording) { return wording.text }

  @numbered(numbering.label_of(sightline.target_page, front_pages))
}

// The first alternative that's true, or else the number of the target's page.
pub spec fn right_text(
  reference: Reference,
  sightline: Sightline,
  front_pages: Int,
  one_sided: Bool,
) -> [u8] {
  opaque

  label = numbering.label_for(sightline.target_page, front_pages)
  match reference.alternatives.find_where(
    wording => is_true_throughout(wording.when, sightline, one_sided)
  ) {
    some(first_true) => reference.alternatives[first_true].text.bytes
    none => reference.before.bytes + label + reference.after.bytes
  }
}

pub spec fn is_bare_number(reference: Reference) -> Bool {
  reference.before == "" and reference.after == "" and reference.alternatives.size == 0
}

// The claims describe a bound book, whose leaves each have two pages, and which lies open at one
// spread. The first page is alone in its spread. In a one-sided book, each page has a leaf and a
// spread to itself.

spec fn leaf_of(page: Int, one_sided: Bool) -> Int {
  if one_sided { page } else { page / 2 }
}

spec fn spread_of(page: Int, one_sided: Bool) -> Int {
  if one_sided { page } else { (page + 1) / 2 }
}

pub spec fn is_true(relation: Relation, page: Int, target_page: Int, one_sided: Bool) -> Bool {
  match relation {
    :same_page => target_page == page
    :facing_page =>
      target_page != page and spread_of(target_page, one_sided) == spread_of(page, one_sided)
    :overleaf => target_page > page and leaf_of(target_page, one_sided) == leaf_of(page, one_sided)
    :next_page => target_page - page == 1
    :previous_page => page - target_page == 1
  }
}

pub spec fn is_true_throughout(relation: Relation, sightline: Sightline, one_sided: Bool) -> Bool {
  is_true(relation, sightline.first_page, sightline.target_page, one_sided)
    and is_true(relation, sightline.last_page, sightline.target_page, one_sided)
}

// A reader who follows a true wording can't arrive at the wrong page.
pub proof fn a_relation_leads_to_one_page(
  relation: Relation,
  page: Size,
  a: Size,
  b: Size,
  one_sided: Bool,
) {
  claim if is_true(relation, page, a, one_sided) and is_true(relation, page, b, one_sided) {
    a == b
  }
}

// Nor is one sent to the back of a sheet, where nothing is printed.
pub proof fn no_wording_leads_to_an_empty_back(page: Size, target_page: Size) {
  claim not is_true(:facing_page, page, target_page, one_sided: true)
  claim not is_true(:overleaf, page, target_page, one_sided: true)
}
