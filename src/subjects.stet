// Subject headings, cut down to what a reader would browse by.
import ./filing { Name }
import ./marc { Field, Record }
import ./print_size

pub fn in_record(record: Record) -> List<Text> {
  fields = record.fields_with(["600", "610", "611", "630", "650", "651", "655"])

  // FAST headings are made by machine from a record's other ones, and only repeat them.
  by_hand = fields.filter(field => not field.joined("2").starts_with("fast")).filter_map(heading)
  if by_hand.is_empty() { fields.filter_map(heading) } else { by_hand }
}

// Keeps the topic, its first subtopic, and whether it's fiction. Places and dates are dropped.
fn heading(field: Field) -> Text? {
  topic = filing.display(field.joined("ab"))

  // These describe one edition, and a work's subjects are shared by all of them.
  if topic.is_empty()
      or print_size.says_large_print(topic)
      or topic.ends_with(" language materials") {
    return none
  }

  var parts: List<Text> = [topic]
  if field.all("x").first_where(text => is_subtopic(text)) is some(subtopic) {
    parts.push(filing.display(subtopic))
  }

  if field.all("vx").any(text => is_fiction(text)) { parts.push("Fiction") }
  parts.join(" - ")
}

fn is_subtopic(text: Str) -> Bool {
  not (text.is_empty() or is_fiction(text) or print_size.says_large_print(text))
}

fn is_fiction(subdivision: Str) -> Bool {
  filing.key(subdivision)[..] is "fiction" | "juvenile fiction"
}

// Says whether this is like "Spanish, books in", under which the catalog puts a language's books.
pub fn is_for_a_language(name: Name) -> Bool { name.key.ends_with(" books in") }
