// The authors that the readers' lists give, once the librarian's corrections are made. A book's key
// keeps the name that's on the book, and so do its code and the staff list.
import ./edition { Edition }
import ./filing { Name }

// For the key of each name that the librarian has given, the name that's listed, which is blank for
// no author.
pub data AuthorNames { corrected: Map<Text, Name> = Map() }

pub fn AuthorNames.of(self, described: Edition) -> Name {
  // A book is listed under the same author by which its work and its series are gathered.
  claim result.key == @key_for(described.key.author)

  @corrected.get(described.key.author)
    else Name { text: described.author, key: described.key.author }
}

pub fn AuthorNames.key_for(self, given: Str) -> Text { @corrected.get(given)?.key else given }
