// Artists and their paintings.
part of register

fn check_artist(artist: Artist) {
  if is_blank(artist.name) { fail Refusal.no_name }
  check_printable(artist.name)
  check_printable(artist.community)
}

pub fn Register.add_artist(edit self, take artist: Artist) -> ArtistId {
  check_artist(artist)
  @artists.push(artist)
  ArtistId(@artists.size - 1)
}

pub fn Register.update_artist(edit self, id: ArtistId, take artist: Artist) {
  claim if succeeds { @artist(id) == artist }

  check_artist(artist)
  @artists[Int(id)] = artist
}

// `owner` is the painting that the details are for, if it's in the catalog already.
fn Register.check_details(self, details: Details, owner: PaintingId?) {
  if is_blank(details.catalog_number) { fail Refusal.no_catalog_number }
  for text in [details.catalog_number, details.title, details.year, details.medium, details.size] {
    check_printable(text)
  }

  for at, other in @paintings {
    if owner != PaintingId(at)
        and unicode.equals_no_case(other.details.catalog_number, details.catalog_number) {
      fail Refusal.catalog_number_taken
    }
  }
}

pub fn Register.add_painting(edit self, artist: ArtistId, take details: Details) -> PaintingId {
  require 0 <= Int(artist) < @artists.size

  @check_details(details, none)
  @paintings.push(Painting { artist, details })
  PaintingId(@paintings.size - 1)
}

pub fn Register.update_details(edit self, id: PaintingId, take details: Details) {
  @check_details(details, id)
  @paintings[Int(id)].details = details
}

pub fn Register.reassign(edit self, id: PaintingId, artist: ArtistId) {
  require 0 <= Int(id) < @paintings.size and 0 <= Int(artist) < @artists.size

  spec before = (old self).story_of(id)
  claim keeps_other_paintings(old @paintings, @paintings, id)
  claim @painting(id).artist == artist
  claim if artist == (old self).painting(id).artist { self == old self }

  // Every passage stays, with all of its answers.
  claim @story_of(id).size == before.size and every at, was in before {
    @story_of(id)[at].words == was.words and @story_of(id)[at].decisions == was.decisions
  }

  edit painting = @paintings[Int(id)]
  if painting.artist == artist { return }
  painting.artist = artist
  for edit passage in painting.story { passage.lapse() }
}

pub fn Register.paintings_of(self, artist: ArtistId) -> List<PaintingId> {
  claim every id: PaintingId {
    result.has(id) == (0 <= Int(id) < @paintings.size and @painting(id).artist == artist)
  }

  var ids = List<PaintingId>()
  for at, painting in @paintings {
    if painting.artist == artist { ids.push(PaintingId(at)) }
  }

  ids
}
