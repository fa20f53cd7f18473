fn saying(take passages: List<Text>, title: Str = "Kapi") -> Wording {
  Wording {
    kind: :listing,
    artist: Artist { name: "Mary" },
    details: Details { catalog_number: "1", title },
    story: passages,
  }
}

expect differences(saying(["a", "b"]), saying(["c"], "")) == [
  "It has 2 passages without consent now.",
  "It lacks 1 passage approved since.",
  "Title is now blank.",
]

expect differences(saying(["a", "b"]), saying(["b", "a"])) == ["Its passages have been rearranged."]

test "a document that's out of date always has a reason" (was: Wording, now: Wording) {
  for other in [
    Wording { ..now, kind: was.kind },
    Wording { ..was, story: now.story },
    Wording { ..was, details: now.details },
    was,
  ] {
    expect differences(was, other).is_empty() == (was == other)
  }
}
