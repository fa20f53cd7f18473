// What one document says. Previews and files are made from a Wording alone, so a passage that was
// left out of it can't reach them.
import ./register { Artist, Details }
import ./story { Kind, Passage, has_consent }

pub data Wording {
  kind: Kind,
  artist: Artist,
  details: Details,
  story: List<Text>,
  // Who a certificate is made out to, if anybody. It's the one part that isn't the painting's.
  buyer: Text = "",
}

pub fn Wording.is_same_but_for_buyer(self, other: Wording) -> Bool {
  claim result == (Wording { ..self, buyer: other.buyer } == other)

  @kind == other.kind
    and @artist == other.artist
    and @details == other.details
    and @story == other.story
}

// Everything in a document apart from the story, in the order that it's shown.
pub table Fact   | label: Str {
  artist         | "Artist"
  community      | "Language or community"
  title          | "Title"
  year           | "Year"
  medium         | "Medium"
  size           | "Size"
  catalog_number | "Catalog number"
  buyer          | "Buyer"
}

pub fn Wording.fact(self, fact: Fact) -> Str {
  match fact {
    :artist => @artist.name
    :community => @artist.community
    :title => @details.title
    :year => @details.year
    :medium => @details.medium
    :size => @details.size
    :catalog_number => @details.catalog_number
    :buyer => @buyer
  }
}

// The facts that weren't left blank.
pub fn Wording.facts(self) -> List<Fact> { Fact.all.filter(fact => not @fact(fact).is_empty()) }

// Everything in the document that anybody typed.
pub fn Wording.texts(self) -> List<Text> {
  claim every fact: Fact { result.has(@fact(fact)) }
  claim every words in @story { result.has(words) }

  // Nothing else can hold a document back.
  claim every text in result {
    @story.has(text) or any fact: Fact { text == @fact(fact) }
  }

  Fact.all.map(fact => Text(@fact(fact))) + @story
}

pub fn approved_words(passages: [Passage], kind: Kind) -> List<Text> {
  claim result
    == passages.filter(passage => has_consent(passage, kind)).map(passage => passage.words)

  // Nothing is there without consent, and nothing that has consent is dropped or shortened.
  claim every words in result {
    any passage in passages { passage.words == words and has_consent(passage, kind) }
  }

  claim every passage in passages {
    if has_consent(passage, kind) { result.has(passage.words) }
  }

  var approved = List<Text>()
  for passage in passages {
    if passage.may_appear(kind) { approved.push(passage.words) }
  }

  approved
}

// Tells a worker how an issued document differs from the one that would be written now.
pub fn differences(was: Wording, now: Wording) -> List<Text> {
  var lines = List<Text>()
  withdrawn = was.story.count(words => not now.story.has(words))
  added = now.story.count(words => not was.story.has(words))
  if withdrawn > 0 {
    lines.push("It has {withdrawn.with_noun("passage", "passages")} without consent now.")
  }

  if added > 0 {
    lines.push("It lacks {added.with_noun("passage", "passages")} approved since.")
  }

  if lines.is_empty() and was.story != now.story {
    lines.push("Its passages have been rearranged.")
  }

  for fact in Fact.all {
    text = now.fact(fact)
    if text != was.fact(fact) {
      lines.push("{fact.label} is now {if text.is_empty() { "blank" } else { text }}.")
    }
  }

  lines
}
