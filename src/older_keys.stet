// How to tell that an older build saved a book's code under a key that now means another book.
part of edition

// Says whether `was` is this edition's key without a volume's number that older builds left out.
pub fn Edition.adds_number_to(self, was: BookKey) -> Bool {
  if was.author != @key.author or was.subtitle != @key.subtitle { return false }
  if was.title == @key.title {
    return was.volume.is_empty() and not @key.volume.is_empty() and names_edition(@title.text)
  }

  added = @key.title.strip_prefix("{was.title} ") else return false
  @has_uniform_title and volumes.numbering_at_end(added).join(" ") == added
}

pub fn Edition.has_title_of(self, was: BookKey) -> Bool {
  @key.author == was.author
    and @key.title == was.title
    and @key.subtitle == was.subtitle
    and @key.volume == was.volume
}

// Says whether a build from before `codes.key_version` 1 may have given this edition the key `was`,
// which it doesn't have now. A record that's only been corrected since shouldn't count.
pub fn Edition.was_taken_for(self, was: BookKey) -> Bool {
  if @has_title_of(was) { return @was_taken_for_regular() and not was.is_large_print }

  whole = "{@key.title} {@key.subtitle}"
  was.author == @key.author
    and filing.words(was.title).all(word => whole.contains(word))
    and @may_have_been_cut_short()
}

// Those builds judged a subtitle as a whole, believed most counts of characters to skip, and left
// out a selection's version. An edition doesn't keep its uniform title, so any may have been cut.
fn Edition.may_have_been_cut_short(self) -> Bool {
  @title.text.count(":") > 1
    or @title.text.contains(" or,")
    or @title.has_own_count()
    or @series.any(mention => mention.name.has_own_count())
    or @key.title.ends_with(")")
    or @has_uniform_title
}

// Says whether its record shows large print only in ways that those builds missed.
fn Edition.was_taken_for_regular(self) -> Bool {
  not @large_print_signs.is_empty() and not @large_print_signs.any(sign => was_noticed(sign))
}

// They knew each kind of sign, but looked in just these subfields.
fn was_noticed(sign: Sign) -> Bool {
  :subfield(tag, code) = sign else return true
  match tag[..] {
    "245" => code == 'h'
    "340" => code == 'n'
    "250" | "300" => code is 'a' | 'b'
    "440" | "490" | "830" => code == 'a'
    "650" | "651" | "655" => code is 'a' | 'v'
    else => false
  }
}
