// Withdrawing and restoring names, and reviewing the documents that they hold.
part of register

// Every wording that has this name in it is held, whoever has reviewed it.
spec fn holds_everywhere(records: Register, name: Str) -> Bool {
  every id: PaintingId, wording: Wording {
    if 0 <= Int(id) < records.paintings.size and names.is_in(name, wording.texts()) {
      not is_cleared(records, id, wording)
    }
  }
}

spec fn only_adds(before: [Withdrawal], after: [Withdrawal]) -> Bool {
  before.size <= after.size and after[..before.size] == before
}

// A name that's withdrawn already is added again. It's another person's this time, so the reviews
// that passed it before don't count, and restoring it for one family doesn't speak for the other.
// Returns what's now watched for.
pub fn Register.withdraw_name(
  edit self,
  full_name: Str,
  stamp: Stamp,
  new_name: Str = "",
) -> List<Text> {
  claim succeeds == (names.has_letters(full_name) and not is_blank(stamp.by))
  claim only_adds(old @withdrawals, @withdrawals)
  claim if succeeds {
    result.has(full_name) and every name in result { holds_everywhere(self, name) }
  }

  if not names.has_letters(full_name) or is_blank(stamp.by) { fail Refusal.no_name }
  parts = names.parts_to_withdraw(full_name, new_name)
  for name in parts { @withdrawals.push(Withdrawal { name, full_name, stamp }) }
  parts
}

pub fn Register.restore_name(edit self, id: NameId, take stamp: Stamp) {
  claim fails == is_blank(stamp.by)
  claim if succeeds {
    @withdrawal(id) == Withdrawal { ..(old self).withdrawal(id), restored: stamp }
  }

  // Every other withdrawal stands, even one of the same name.
  claim @withdrawals.size == (old self).withdrawals.size and every at, was in old @withdrawals {
    (succeeds and at == Int(id)) or @withdrawals[at] == was
  }

  if is_blank(stamp.by) { fail Refusal.no_name }
  @withdrawals[Int(id)].restored = stamp
}

// Gives an artist a new name and withdraws the old one. Returns what's now watched for.
pub fn Register.replace_name(edit self, id: ArtistId, new_name: Str, stamp: Stamp) -> List<Text> {
  claim only_adds(old @withdrawals, @withdrawals)
  claim if succeeds {
    result.has((old self).artist(id).name) and every name in result { holds_everywhere(self, name) }
  }

  claim if succeeds { @artist(id).name == new_name }
  claim @artists.size == (old self).artists.size
    and every at, was in old @artists { at == Int(id) or @artists[at] == was }

  if is_blank(new_name) { fail Refusal.no_name }
  check_printable(new_name)
  old_name = copy @artist(id).name
  parts = @withdraw_name(old_name, stamp, new_name)
  @artists[Int(id)].name = new_name
  parts
}

pub fn Register.watchlist(self) -> Watchlist {
  claim result.withdrawals == @withdrawals

  Watchlist(@withdrawals)
}

// This name is withdrawn and is found in this wording, and nobody has reviewed the very same
// wording for it. The review may have had another buyer, unless the name is in this buyer.
pub spec fn is_held_by(records: Register, id: PaintingId, wording: Wording, name: NameId) -> Bool {
  0 <= Int(name) < records.withdrawals.size
    and is_found(records.withdrawals[Int(name)], wording.texts())
    and not any review in records.paintings[Int(id)].reviews {
      review.passed.has(name)
        and review.wording.is_same_but_for_buyer(wording)
        and (review.wording.buyer == wording.buyer
          or not is_found(records.withdrawals[Int(name)], [wording.buyer]))
    }
}

pub spec fn is_cleared(records: Register, id: PaintingId, wording: Wording) -> Bool {
  every name: NameId { not is_held_by(records, id, wording, name) }
}

// Returns the withdrawn names that hold this document back. The caller passes the watchlist so that
// it can use one for many documents.
pub fn Register.unreviewed(
  self,
  id: PaintingId,
  wording: Wording,
  watched: Watchlist,
) -> List<NameId> {
  proved require watched.withdrawals == @withdrawals
  claim every name: NameId { result.has(name) == is_held_by(self, id, wording, name) }
  claim result.is_empty() == is_cleared(self, id, wording)

  reviews = @painting(id).reviews
  in_buyer = watched.found_in([wording.buyer])
  watched.found_in(wording.texts()).filter(name => {
    not reviews.any(review => {
      review.passed.has(name)
        and review.wording.is_same_but_for_buyer(wording)
        and (review.wording.buyer == wording.buyer or not in_buyer.has(name))
    })
  })
}

// Like `unreviewed`, with the names as they were typed.
pub fn Register.names_holding(
  self,
  id: PaintingId,
  wording: Wording,
  watched: Watchlist,
) -> List<Text> {
  proved require watched.withdrawals == @withdrawals

  @unreviewed(id, wording, watched).map(name => @withdrawal(name).name)
}

// Lets this document go out as it reads now.
pub fn Register.review(edit self, id: PaintingId, kind: Kind, take stamp: Stamp, buyer: Str = "") {
  claim fails == is_blank(stamp.by)
  claim keeps_other_paintings(old @paintings, @paintings, id)
  claim if succeeds { is_cleared(self, id, (old self).wording(id, kind, buyer)) }

  // It frees no wording that differs by more than its buyer, and so no other kind of document.
  claim if succeeds {
    every other: Wording, name: NameId {
      (old self).wording(id, kind, buyer).is_same_but_for_buyer(other)
        or is_held_by(self, id, other, name) == is_held_by(old self, id, other, name)
    }
  }

  // Nor does it pass a name that's in another buyer.
  claim if succeeds {
    every other: Wording {
      every at, withdrawal in @withdrawals {
        if other.buyer != buyer and is_found(withdrawal, [other.buyer]) {
          is_held_by(self, id, other, NameId(at)) == is_held_by(old self, id, other, NameId(at))
        }
      }
    }
  } else {
    self == old self
  }

  if is_blank(stamp.by) { fail Refusal.no_name }
  wording = @wording(id, kind, buyer)
  passed = @unreviewed(id, wording, @watchlist())
  @paintings[Int(id)].reviews.push(Review { wording, passed, stamp })
}
