// Carrying a story from one of an artist's paintings to another.
import ./story { Passage }

// Returns the source's passages that reusing it adds to a story which has the `existing` ones.
pub fn to_add(source: [Passage], existing: [Passage]) -> List<Passage> {
  claim result == source.filter(passage => every had in existing { had.words != passage.words })

  source.filter(passage => not existing.any(had => had.words == passage.words))
}
