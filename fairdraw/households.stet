// Finds the entries that belong to one household.
import graph
import unicode

// Something that ties together all who share it. An address never matches a token.
pub type Link = address(Text) | payment_token(Text)

// No List is longer than this, though the lists in a proof may be. `are_tied` is about groupings
// that are Lists, so a lemma that builds one has to require this of its size.
pub const max_list_size = 1 << 48

// Returns an entry's links, each in a standard spelling. A blank one is left out, or it would tie
// strangers together.
pub fn links_of(address: Str, payment_token: Str) -> List<Link> {
  claim every link: Link {
    result.has(link) == match link {
      :address(place) => is_address(address) and place == standard_address(address)
      :payment_token(token) => is_token(payment_token) and token == unicode.trim(payment_token)
    }
  }

  place = standard_address(address)
  token = unicode.trim(payment_token)
  var links = List<Link>()
  if not place.is_empty() { links.push(:address(place)) }
  if not token.is_empty() { links.push(:payment_token(token)) }
  links
}

pub spec fn is_address(address: Str) -> Bool { not standard_address(address).is_empty() }
pub spec fn is_token(payment_token: Str) -> Bool { not unicode.trim(payment_token).is_empty() }

// Drops case, spacing and punctuation. A gap between two digits is kept, since "1/23 High St" and
// "12/3 High St" are different homes.
fn standard_address(address: Str) -> Text {
  var standard = "", follows_digit = false, follows_gap = true
  for c in unicode.nfkd(unicode.fold_full(unicode.nfkd(with_numbers_apart(address)))).chars {
    if unicode.is_default_ignorable(c) { continue }

    // NFKD turns a lone accent, as in "O´Brien", into a space and a mark.
    if is_gap(c) or (follows_gap and is_symbol_mark(c)) {
      follows_gap = true
      continue
    }

    // Turkish pairs I with ı and İ with i, and others pair I with i, so all four have to match.
    if c == '\u{307}' and standard.ends_with("i") { continue }
    folded = if c == 'ı' { 'i' } else { c }

    is_digit = unicode.is_digit(c)
    if is_digit and follows_digit and follows_gap { standard.push(' ') }
    standard.push_char(folded)
    (follows_digit, follows_gap) = (is_digit, false)
  }

  standard
}

// Puts a space wherever the style changes, since NFKD would turn "12²" into "122", and "1½" into
// "11/2".
fn with_numbers_apart(address: Str) -> Text {
  var spaced = "", previous = Style.plain
  for c in address.chars {
    style = style_of(c)
    if style != previous or style is :standalone { spaced.push(' ') }
    spaced.push_char(c)
    previous = style
  }

  spaced
}

// A standalone character, such as ½ or ⑫, may hold a whole number.
type Style = plain | raised | lowered | standalone

fn style_of(c: Char) -> Style {
  match c {
    '⁰' | '¹' | '²' | '³' | '⁴'..='⁹' => :raised
    '₀'..='₉' => :lowered
    else => if unicode.category(c) is :other_number | :other_symbol { :standalone } else { :plain }
  }
}

// A private-use or unassigned character isn't a gap, since it may be a rare letter in a name.
fn is_gap(c: Char) -> Bool {
  c.is_space()
    or unicode.is_punctuation_or_symbol(c)
    or unicode.category(c) is :control | :format
    or c is '\u{2bb}' | '\u{2bc}'  // Unicode files these two apostrophes as letters.
}

// The accents and note stems that NFKD splits off a symbol. Other marks, such as Japanese and
// Arabic ones, belong to the letter before even if they're typed apart from it.
fn is_symbol_mark(c: Char) -> Bool { c is '\u{300}'..='\u{36f}' | '\u{1d165}'..='\u{1d172}' }

// Any two entries that share a link have the same household.
pub spec fn keeps_together(links: [List<Link>], households: [Size]) -> Bool {
  households.size == links.size and every a in 0..links.size {
    every b in 0..links.size {
      every link in links[a] {
        if links[b].has(link) { households[a] == households[b] }
      }
    }
  }
}

// A chain of shared links leads from one entry to the other, so no grouping could part them.
pub spec fn are_tied(links: [List<Link>], a: Int, b: Int) -> Bool {
  opaque
  0 <= a < links.size and 0 <= b < links.size and every other: List<Size> {
    if keeps_together(links, other) { other[a] == other[b] }
  }
}

// `many` has the entries of `few`, at these positions, and any others at all.
pub proof fn extra_entries_break_no_tie(few: [List<Link>], many: [List<Link>], positions: [Int]) {
  require positions.size == few.size
  require every entry, at in positions { 0 <= at < many.size and many[at] == few[entry] }
  require few.size <= max_list_size
  claim every a in 0..few.size {
    every b in 0..few.size {
      if are_tied(few, a, b) { are_tied(many, positions[a], positions[b]) }
    }
  }

  prove every other: List<Size> {
    if keeps_together(many, other) { keeps_together(few, positions.map(at => other[at])) }
  }
}

pub proof fn order_changes_no_tie(links: [List<Link>], order: [Int]) {
  require is_permutation(order, range_list(0, links.size))
  require links.size <= max_list_size
  claim every a in 0..order.size {
    every b in 0..order.size {
      are_tied(order.map(at => links[at]), a, b) == are_tied(links, order[a], order[b])
    }
  }

  reordered = order.map(at => links[at])
  back = range_list(0, links.size).map(at => order.find(at) else 0)
  prove every at in 0..links.size { 0 <= back[at] < order.size and order[back[at]] == at }
  extra_entries_break_no_tie(reordered, links, order)
  extra_entries_break_no_tie(links, reordered, back)
}

// Takes each entry's links, and returns each entry's household, as the position of that household's
// first entry. Entries that are tied only through others are one household too.
pub fn group(links: [List<Link>]) -> List<Size> {
  claim keeps_together(links, result)
  claim every entry, first in result { first <= entry and result[first] == first }

  // Strangers are never merged: entries are together only if every such grouping has them together.
  claim every other: List<Size> {
    if keeps_together(links, other) {
      every a in 0..links.size {
        every b in 0..links.size { result[a] != result[b] or other[a] == other[b] }
      }
    }
  }

  claim every a in 0..links.size {
    every b in 0..links.size { (result[a] == result[b]) == are_tied(links, a, b) }
  }

  if links.size > 1 << 32 { panic("a UnionFind holds at most 2^32 entries") }
  holders = last_holders(links)
  var sets = graph.UnionFind.new()
  for entry, own_links in links {
    invariant every done in 0..entry { is_joined(sets, holders, done, links[done]) }
    invariant joins_no_strangers(sets, links)

    for at, link in own_links {
      invariant is_joined(sets, holders, entry, own_links[..at])
      invariant joins_no_strangers(sets, links)

      _ = sets.union(entry, holders[link])
    }
  }

  sets.labels(links.size)
}

// Returns the last entry that has each link.
fn last_holders(links: [List<Link>]) -> Map<Link, Size> {
  claim every own_links in links {
    every link in own_links { result.has(link) }
  }

  claim every link, entry in result { entry < links.size and links[entry].has(link) }

  var holders = Map<Link, Size>()
  for entry, own_links in links {
    for at, link in own_links {
      invariant every done in 0..entry {
        every each in links[done] { holders.has(each) }
      }

      invariant every each in own_links[..at] { holders.has(each) }

      holders[link] = entry
    }
  }

  holders
}

spec fn is_joined(
  sets: graph.UnionFind,
  holders: Map<Link, Size>,
  entry: Int,
  links: [Link],
) -> Bool {
  every link in links {
    holders.get(link) is some(holder)
      and sets.smallest_in_set(entry) == sets.smallest_in_set(holder)
  }
}

spec fn joins_no_strangers(sets: graph.UnionFind, links: [List<Link>]) -> Bool {
  every other: List<Size> {
    if keeps_together(links, other) {
      every a in 0..links.size {
        every b in 0..links.size {
          sets.smallest_in_set(a) != sets.smallest_in_set(b) or other[a] == other[b]
        }
      }
    }
  }
}
