// Reads the paintings that earlier versions of the program saved.
part of register

pub Painting is Json {
  version = 3
  fn upgrade(take old: PaintingV2) -> Painting {
    Painting {
      artist: old.artist,
      details: old.details,
      story: with_refusals_shared(old.story, (a, b) => {
        matching.words_key(a) == matching.words_key(b) and words_key_v2(a) != words_key_v2(b)
      }),
      reviews: old.reviews,
    }
  }
}

// A painting as it was saved when a no reached only the passages with the same `words_key_v2`.
data PaintingV2 {
  artist: ArtistId,
  details: Details,
  story: List<Passage> = [],
  reviews: List<Review> = [],
}

fn words_key_v2(words: Str) -> Text { unicode.name_key(words).words().list().join(" ") }

pub PaintingV2 is Json {
  version = 2
  fn upgrade(take old: PaintingV1) -> PaintingV2 {
    PaintingV2 {
      artist: old.artist,
      details: old.details,
      story: with_refusals_shared(old.story, (a, b) => words_key_v2(a) == words_key_v2(b)),
      reviews: old.reviews,
    }
  }
}

// A painting as it was saved when a no didn't reach other passages with the same words.
data PaintingV1 {
  artist: ArtistId,
  details: Details,
  story: List<Passage> = [],
  reviews: List<Review> = [],
}

pub PaintingV1 is Json

// For a story that was saved when a no reached fewer passages. `was_missed` says whether a no for
// some words failed to reach others that are the same. Where those have a yes, nothing says which
// came last, so the no stands.
fn with_refusals_shared(passages: [Passage], was_missed: fn(Str, Str) -> Bool) -> List<Passage> {
  claim gives_no_consent(passages, result)

  var settled = copy passages
  for refused in passages {
    for kind in Kind.all {
      decision = refused.latest(kind) else continue
      if decision.is_yes { continue }
      for edit passage in settled {
        if passage.may_appear(kind) and was_missed(refused.words, passage.words) {
          passage.decide(decision)
        }
      }
    }
  }

  settled
}
