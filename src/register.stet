// Everything that the art center has on record. This module knows nothing about screens or files.
import json { Json }
import unicode

pub type ArtistId = index of Register.artists

// `name` is the one that the artist or their family prefers now.
pub data Artist { name: Text, community: Text = "" }

pub table Refusal | message: Str {
  no_name         | "A name is needed."
}

pub type Register { pub readonly artists: List<Artist> = [] }

pub Register is Json { is_saved = true }

pub fn Register.new() -> Register { Register {} }

fn is_blank(text: Str) -> Bool { unicode.trim(text).is_empty() }

pub fn Register.add_artist(edit self, take artist: Artist) -> ArtistId {
  if is_blank(artist.name) { fail Refusal.no_name }
  @artists.push(artist)
  ArtistId.at(@artists, @artists.size - 1)
}

pub fn Register.update_artist(edit self, id: ArtistId, take artist: Artist) {
  if is_blank(artist.name) { fail Refusal.no_name }
  @artists[id] = artist
}
