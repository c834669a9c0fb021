// Divides the works and their series among the headings of the author list.
import ./authorship
import ./filing
import ./series { Series }
import ./works { Offer, Work }

pub fn in_title_order(listed: [Work]) -> List<Work> {
  proved require are_offered(listed)
  claim are_offered(result) and every work: Work { result.has(work) == listed.has(work) }
  claim every later in 0..result.size {
    every earlier in 0..later {
      result[earlier].offers[0].edition.title.order()
        <= result[later].offers[0].edition.title.order()
    }
  }

  by_author = listed.sorted_by(work => (filing.order(work.author().text), work.offers[0].code))
  titles = by_author.map(work => work.offers[0].edition.title.order())
  places = filing.in_order(titles)
  sorted = places.map(at => by_author[at])
  prove every at in 0..by_author.size { sorted.has(by_author[at]) }

  sorted
}

pub spec fn are_offered(listed: [Work]) -> Bool {
  every work in listed { work.offers.size > 0 }
}

// The surname decides first, so "Smith, Zadie" is before "Smith Jones, Ann". No author is last.
fn author_order(author: Str) -> (Bool, filing.Order, filing.Order, Text) {
  (author.is_empty(), filing.order(authorship.surname(author)), filing.order(author), author)
}

// What goes under a heading of the author list. A series by several authors has a heading of its
// own.
pub type Shelf =
  | author(name: Text, singles: List<Work>, series: List<Series>)
  | shared_series(Series)

pub spec fn codes_of(offers: [Offer]) -> [Text] { offers.map(offer => offer.code) }

pub spec fn codes_in(listed: Series) -> [Text] {
  listed.members.flat_map(member => codes_of(member.work.offers))
}

// The codes under a heading, in the order in which they're printed.
pub spec fn Shelf.codes(self) -> [Text] {
  opaque
  match self {
    :author(_, singles, own_series) =>
      singles.flat_map(work => codes_of(work.offers)) + own_series.flat_map(each => codes_in(each))
    :shared_series(each) => codes_in(each)
  }
}

pub spec fn has_code(listed: [Work], code: Text) -> Bool {
  any work in listed { codes_of(work.offers).has(code) }
}

pub spec fn are_listed(all_series: [Series], listed: [Work]) -> Bool {
  every each in all_series {
    each.members.size > 0
      and every member in each.members { listed.has(member.work) and member.work.offers.size > 0 }
  }
}

pub spec fn Shelf.all_series(self) -> [Series] {
  match self {
    :author(_, _, own_series) => own_series
    :shared_series(each) => [each]
  }
}

pub fn shelves(listed: [Work], all_series: [Series]) -> List<Shelf> {
  proved require are_offered(listed), are_listed(all_series, listed)

  claim every code: Text {
    has_code(listed, code) == any shelf in result { shelf.codes().has(code) }
  }

  claim every each in all_series {
    any shelf in result { shelf.all_series().has(each) }
  }

  claim every shelf in result {
    if shelf is :author(_, singles, _) {
      are_offered(singles) and every later in 0..singles.size {
        every earlier in 0..later {
          singles[earlier].offers[0].edition.title.order()
            <= singles[later].offers[0].edition.title.order()
        }
      }
    }
  }

  by_author = all_series.sorted_by(each => each.name.order()).group_by(each => sole_author(each))
  prove every each in all_series {
    by_author.get(sole_author(each)) is some(alike) and alike.has(each)
  }

  prove every _, alike in by_author {
    every each in alike { all_series.has(each) }
  }

  prove every each in all_series {
    every code in codes_in(each) { has_code(listed, code) }
  }

  var found = (by_author.get(none) else []).map(each => Shelf.shared_series(each))
  prove every shelf in found { shelf is :shared_series(each) and all_series.has(each) }
  by_name = listed.group_by(work => work.author().key)
  prove every each in all_series {
    sole_author(each) is none or (sole_author(each) is some(author) and by_name.has(author))
  }

  for author, written in by_name {
    invariant every shelf in found {
      if shelf is :author(_, singles, _) {
        are_offered(singles) and every later in 0..singles.size {
          every earlier in 0..later {
            singles[earlier].offers[0].edition.title.order()
              <= singles[later].offers[0].edition.title.order()
          }
        }
      }
    }

    invariant every shelf in found {
      every code in shelf.codes() { has_code(listed, code) }
    }

    invariant every done, its_works in by_name {
      _rest.has(done) or every code: Text {
        if has_code(its_works, code) {
          any shelf in found { shelf.codes().has(code) }
        }
      }
    }

    invariant every done, alike in by_author {
      (done is some(name) and (_rest.has(name) or not by_name.has(name))) or every each in alike {
        any shelf in found { shelf.all_series().has(each) }
      }
    }

    own_series = by_author.get(author) else []
    prove every code: Text {
      if has_code(written, code) { has_code(listed, code) }
    }

    found.push(author_shelf(written, own_series))
  }

  prove every each in all_series {
    any shelf in found { shelf.all_series().has(each) }
  }

  found.sorted_by(shelf => match shelf {
    :author(name, _, _) => author_order(name)
    :shared_series(each) => (false, each.name.order(), [], "")
  })
}

fn sole_author(listed: Series) -> Text? {
  author = listed.members[0].work.author().key
  if listed.members.all(member => member.work.author().key == author) { author } else { none }
}

// A work that's in one of its author's series isn't listed by itself too.
fn author_shelf(written: [Work], own_series: [Series]) -> Shelf {
  proved require are_offered(written)
  claim result.all_series() == own_series
  claim result is :author(_, singles, _)
    and are_offered(singles)
    and every later in 0..singles.size {
      every earlier in 0..later {
        singles[earlier].offers[0].edition.title.order()
          <= singles[later].offers[0].edition.title.order()
      }
    }

  claim every code: Text {
    result.codes().has(code) == (has_code(written, code) or in_series(own_series, code))
  }

  shelved = codes_in_series(own_series)
  by_title = in_title_order(written)
  singles = by_title.filter(work => not work.offers.all(offer => shelved.has(offer.code)))

  prove every code: Text {
    if has_code(written, code) and not shelved.has(code) { has_code(singles, code) }
  }

  name = by_title[0].author().text
  proof codes_of_author(name, singles, own_series)
  :author(name, singles, own_series)
}

spec fn in_series(all_series: [Series], code: Text) -> Bool {
  any each in all_series { codes_in(each).has(code) }
}

proof fn codes_of_author(name: Text, singles: List<Work>, own_series: List<Series>) {
  claim every code: Text {
    Shelf.author(name, singles, own_series).codes().has(code)
      == (has_code(singles, code) or in_series(own_series, code))
  }
}

fn codes_in_series(all_series: [Series]) -> Set<Text> {
  claim every code: Text { result.has(code) == in_series(all_series, code) }

  var found = Set<Text>()
  for at, each in all_series {
    invariant every code: Text { found.has(code) == in_series(all_series[..at], code) }

    its_codes = each.members.flat_map(member => member.work.offers.map(offer => offer.code))
    found.extend(its_codes)
  }

  found
}
