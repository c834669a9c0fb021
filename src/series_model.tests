// Compares both lists with a slow model of the rules for series, on generated carts.
import ./samples { lists_for }

// What a reader would say each book is. The stories are in the catalog's order.
table Story | author: Str | title: Str | series: Str {
  alder     | "Ash"       | "Alder"    | "Saga"
  birch     | "Ash"       | "Birch"    | "Saga"
  cedar     | "Ash"       | "Cedar"    | "Saga"
  elm       | "Ash"       | "Elm"      | "Trail"
  namesake  | "Yew"       | "Alder"    | "Saga"
}

table Form | field: Str {
  regular  | "250   $a2nd ed."
  large    | "250   $aLarge print"
  spanish  | "041 1 $aspa"
}

// A typed copy has no record, and an unused record has no copy.
table Source | prefix: Str    | has_record: Bool | is_owned: Bool | is_available: Bool {
  unused     | "unused | "    | true             | false          | false
  available  | ""             | true             | true           | true
  out        | "out | "       | true             | true           | false
  gone       | "gone | "      | true             | false          | false
  typed      | "typed | in,"  | false            | true           | true
  typed_out  | "typed | out," | false            | true           | false
}

table Number         | value: Int {
  one                | 1
  two                | 2
  three              | 3
  five               | 5
  last_volume        | 499
  first_stock_number | 500
  year               | 2004
}

type Statement = no_series | unnumbered | numbered(Number)

// `statement` is in the record, and `typed` is in the inventory.
data Item {
  story: Story,
  source: Source,
  form: Form,
  statement: Statement,
  typed: Statement = :no_series,
}

type Items = List<Item> where it.size <= 12

table Fix | row: Str {
  nothing | ""
  merge   | "series,Trail,Saga"
  drop    | "series,Saga,"
}

fn Item.written(self) -> Text {
  match @typed {
    :no_series => @described()
    :unnumbered => "{@described()} + ,{@story.series}"
    :numbered(number) => "{@described()} + ,{@story.series},{number.value}"
  }
}

fn Item.described(self) -> Text {
  if not @source.has_record { return "{@source.prefix}{@story.title},{@story.author}" }
  record = "{@source.prefix}100 1 $a{@story.author} | 245 10$a{@story.title} | {@form.field}"
  subject = if @source.is_owned { "" } else { " | 650  0$aNever shown" }
  match @statement {
    :no_series => record + subject
    :unnumbered => "{record} | 490 0 $a{@story.series}{subject}"
    :numbered(number) => "{record} | 490 0 $a{@story.series} ;$v{number.value}{subject}"
  }
}

fn Item.types_series(self) -> Bool { @source.is_owned and @typed != :no_series }

fn Item.names_series(self) -> Bool {
  (@source.has_record and @statement != :no_series) or @types_series()
}

// A slow model of the rules for series, which shares nothing with the program.
data Model { items: Items, fix: Fix }

// Returns none if the story's series is dropped.
fn Model.series(self, story: Story) -> Text? {
  if @fix == :drop and story.series == "Saga" { return none }
  if @fix == :merge { "Saga" } else { story.series }
}

fn Model.typed_numbers(self, story: Story) -> Set<Int> {
  Set.of(@of_story(story).filter_map(item => {
    if item.source.is_owned and item.typed is :numbered(number) { number.value } else { none }
  }))
}

fn Model.is_refused(self) -> Bool {
  Story.all.any(story => @series(story) is not none and @typed_numbers(story).size > 1)
}

fn Model.given(self, item: Item) -> Int? {
  if @typed_numbers(item.story).keys() is [typed] { return typed }
  if item.source.has_record and item.statement is :numbered(number) { number.value } else { none }
}

fn Model.of_story(self, story: Story) -> List<Item> { @items.filter(item => item.story == story) }

fn Model.of_series(self, story: Story) -> List<Item> {
  named = @items.filter(item => @series(item.story) == @series(story))
  is_anyones = @fix == :merge or named.any(item => item.types_series())
  named.filter(item => is_anyones or item.story.author == story.author)
}

fn Model.is_available(self, story: Story) -> Bool {
  @of_story(story).any(item => item.source.is_available)
}

fn Model.is_member(self, story: Story) -> Bool {
  @is_owned(story)
    and @series(story) is not none
    and @of_story(story).any(item => item.names_series())
    and @of_series(story).any(item => item.source.is_owned and item.names_series())
    and @of_series(story).any(item => @given(item) is not none)
}

fn Model.number(self, story: Story) -> Int? {
  if not @is_member(story) { return none }
  own = @of_story(story).filter(item => item.source.is_owned).filter_map(item => @given(item))
  own.min() else @of_story(story).filter_map(item => @given(item)).min()
}

fn Model.is_owned(self, story: Story) -> Bool { @of_story(story).any(item => item.source.is_owned) }

fn Model.note(self, story: Story) -> Text {
  in_series = @of_series(story)
  var missing = List<Int>(), out = List<Int>()
  counted = in_series.filter_map(item => @given(item)).filter(number => number < 500)
  for number in 1..=(counted.max() else 0) {
    owned = in_series.filter(item => @number(item.story) == number)
    given = in_series.filter(item => @given(item) == number)
    if owned.is_empty() {
      if given.is_empty() or given.any(item => not @is_owned(item.story)) { missing.push(number) }
    } else if not owned.any(item => item.source.is_available) {
      out.push(number)
    }
  }

  (sentence("Missing", missing) + sentence("Checked out", out)).trim()
}

fn sentence(label: Str, numbers: [Int]) -> Text {
  if numbers.is_empty() { return "" }
  firsts = numbers.filter(number => not numbers.has(number - 1))
  lasts = numbers.filter(number => not numbers.has(number + 1))
  runs = List.filled_by(firsts.size, at => {
    if firsts[at] == lasts[at] { "{firsts[at]}" } else { "{firsts[at]}-{lasts[at]}" }
  })

  "{label}: {runs.join(", ")}. "
}

// Ties go by title, and then by the inventory's order.
fn Model.members(self, story: Story) -> List<Story> {
  owned = Set.of(@of_series(story).filter(item => item.source.is_owned).map(item => item.story))
  owned.keys()
    .filter(each => @is_available(each) and @is_member(each))
    .sorted_by(each => (@number(each) is none, @number(each) else 0, each.title))
}

fn Model.has_several_authors(self, story: Story) -> Bool {
  @is_member(story) and @members(story).any(each => each.author != story.author)
}

fn Model.place(self, story: Story) -> Text? { "{try @series(story)}, {try @number(story)}" }

fn Model.series_lines(self, story: Story) -> List<Text> {
  name = @series(story) else panic("a member's series isn't dropped")
  is_shared = @has_several_authors(story)
  var lines: List<Text> = [
    if is_shared { "{name} (a series by several authors)" } else { "Series: {name}" },
  ]

  if @note(story) != "" { lines.push(@note(story)) }
  for each in @members(story) {
    place = if @number(each) is some(number) { "{number}." } else { "(no number)" }
    lines.push("{place} {each.title}{if is_shared { " / {each.author}" } else { "" }}")
  }

  lines
}

fn Model.by_author(self) -> List<Text> {
  var lines = List<Text>()
  listed = Story.all.filter(story => @is_available(story))
  for author, stories in listed.group_by(story => copy story.author) {
    // Only the Saga can have several authors, and it's filed between Ash and Yew.
    if author == "Yew" and @has_several_authors(:namesake) { lines += @series_lines(:namesake) }
    lines.push(author)
    shelved = stories.filter(story => @is_member(story) and not @has_several_authors(story))
    for story in stories.filter(each => not shelved.has(each)) {
      lines.push(story.title + (@place(story).map(place => " ({place})") else ""))
    }

    for _, members in shelved.group_by(each => @series(each)) { lines += @series_lines(members[0]) }
  }

  lines
}

fn Model.by_subject(self) -> List<Text> {
  entries = Story.all.filter(story => @is_available(story)).map(story => {
    name = "{story.title} / {story.author}"
    place = @place(story) else return (copy story.title, 0, name)
    (copy place.cut(',').0, @number(story) else 0, "{place}: {name}")
  })

  entries.sorted().map(entry => entry.2)
}

// Keeps a line for each heading, note and work, without its code, print size, language or count.
fn outline(lines: [Text]) -> List<Text> {
  var kept = List<Text>()
  for line in lines {
    text = if line.starts_with("  0") { line[8..] } else { line[..] }
    words = text.trim().replace(" [Spanish]", "").replace(" [LARGE PRINT]", "")
    short = if words.ends_with(" copies)") { words.cut_last('(').0.trim() } else { words[..] }
    is_further_edition = line.starts_with("  0") and (kept.last() else "").contains(short)
    if not is_further_edition { kept.push(short) }
  }

  kept
}

test "both lists agree with a model, whichever record numbers a book" (items: Items) {
  check_against_model(items.map(item => Item { ..item, typed: :no_series }))
}

test "both lists agree with the model, whatever is typed and corrected" (items: Items, fix: Fix) {
  check_against_model(items, fix)

  // Many random carts are refused, so this gives each story's copies the same typed number.
  check_against_model(
    items.map(item => {
      first = items.first_where(each => each.story == item.story and each.typed is :numbered(_))
      if item.typed is :numbered(_) {
        Item { ..item, typed: first?.typed else item.typed }
      } else {
        item
      }
    }),
    fix,
  )
}

// Random carts seldom number one book twice, so this gives three books two numbers each.
test "both lists agree with the model when a series has two numberings" {
  var items = List<Item>()
  for (story, first, second) in [
    (Story.alder, Number.one, Number.three),
    (Story.birch, Number.two, Number.one),
    (Story.cedar, Number.five, Number.three),
  ] {
    (first_source, second_source, is_typed) = each(
      (Source.unused, Source.unused, false),
      (Source.unused, Source.unused, true),
      (Source.available, Source.unused, false),
      (Source.gone, Source.available, false),
      (Source.out, Source.unused, true),
      (Source.unused, Source.out, false),
      (Source.available, Source.out, false),
    )

    items.push(Item { story, source: first_source, form: :regular, statement: :numbered(first) })
    items.push(Item { story, source: second_source, form: :large, statement: :numbered(second) })
    if is_typed {
      items.push(Item { story, source: :typed, form: :regular, statement: :no_series })
    }
  }

  check_against_model(items)
}

test "both lists agree with the model when two authors are one" (items: Items, fix: Fix) {
  check_against_model(items, fix, is_yew_ash: true)
  check_against_model(items.map(item => Item { ..item, typed: :no_series }), fix, is_yew_ash: true)
}

fn check_against_model(items: Items, fix: Fix = :nothing, is_yew_ash: Bool = false) {
  // If Yew is Ash, a reader would say that there's only one "Alder".
  meant = items.map(item => {
    if is_yew_ash and item.story == :namesake { Item { ..item, story: :alder } } else { item }
  })

  model = Model { items: meant, fix }
  written = items.map(item => item.written())
  fixes = [fix.row, if is_yew_ash { "author,Yew,Ash" } else { "" }]
  lists = lists_for(written.map(text => text[..]), fixes: fixes) catch _ {
    expect model.is_refused()
    return
  }

  expect not model.is_refused()
  if not items.any(item => item.source.is_available) { return }
  expect outline(lists[0][2..]) == model.by_author()

  other_books = lists[1].find("Other books") else panic("no copy's record has a subject")
  expect outline(lists[1][other_books + 1..]) == model.by_subject()
  expect not lists[1].has("Never shown")
}
