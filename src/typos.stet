// Whether a change to a name is small enough to be taken for the mending of a typo.
import ./filing

// Returns a name's letters and digits, in lower case and without accents. A key would keep the
// signs that tell titles apart, and spell out "&".
pub fn letters(name: Str) -> List<Char> {
  filing.words(name.replace("&", " ")).join("").char_list().filter(c => c is not '+' | '#')
}

// `was` can be turned into `now` by adding, dropping or replacing at most `count` letters.
pub spec fn takes_at_most(count: Int, was: [Char], now: [Char]) -> Bool {
  claim if result { count >= 0 }

  if was.size == 0 or now.size == 0 { return was.size + now.size <= count }
  takes_at_most(if was[0] == now[0] { count } else { count - 1 }, was[1..], now[1..])
    or takes_at_most(count - 1, was[1..], now)
    or takes_at_most(count - 1, was, now[1..])
}

pub fn is_within(count: Size, was: [Char], now: [Char]) -> Bool {
  claim result == takes_at_most(count, was, now)

  var at = 0
  while at < was.size and at < now.size and was[at] == now[at] {
    invariant takes_at_most(count, was[at..], now[at..]) == takes_at_most(count, was, now)

    proof one_less_costs_one(count - 1, was[at + 1..], now[at..])
    proof one_less_costs_one(count - 1, was[at..], now[at + 1..])
    at += 1
  }

  if at == was.size or at == now.size { return (was.size - now.size).abs() <= count }
  count > 0
    and (is_within(count - 1, was[at + 1..], now[at + 1..])
      or is_within(count - 1, was[at + 1..], now[at..])
      or is_within(count - 1, was[at..], now[at + 1..]))
}

// This is why letters that already agree can be passed over.
proof fn one_less_costs_one(count: Int, was: [Char], now: [Char]) {
  claim if takes_at_most(count, was, now) {
    (was.size == 0 or takes_at_most(count + 1, was[1..], now))
      and (now.size == 0 or takes_at_most(count + 1, was, now[1..]))
      and takes_at_most(count + 1, was, now)
  }

  if was.size > 0 and now.size > 0 {
    one_less_costs_one(if was[0] == now[0] { count } else { count - 1 }, was[1..], now[1..])
    one_less_costs_one(count - 1, was[1..], now)
    one_less_costs_one(count - 1, was, now[1..])
  }
}
