// The parcels that are followed, whose lines are always shown.

part of folding

pub fn Folder.follow(edit self, parcel: Str) {
  claim every other: Text {
    @follows(other) == ((old self).follows(other) or is_same_parcel(other, parcel))
  }

  if not @followed.any(each => each.equals_no_case_ascii(parcel)) { @followed.push(parcel) }
}

// Returns false if the parcel wasn't being followed.
pub fn Folder.unfollow(edit self, parcel: Str) -> Bool {
  claim result == (old self).follows(parcel)
  claim every other: Text {
    @follows(other) == ((old self).follows(other) and not is_same_parcel(other, parcel))
  }

  at = @followed.find_where(each => each.equals_no_case_ascii(parcel)) else return false
  _ = @followed.remove(at)
  true
}

pub fn Folder.unfollow_all(edit self) {
  claim @followed.is_empty()

  @followed.clear()
}

// Any mention counts, even inside a longer word, since showing too much is the smaller mistake.
fn Folder.names_followed_parcel(self, line: Str) -> Bool {
  @followed.any(parcel => line.lower_ascii().contains(parcel.lower_ascii()))
}

pub spec fn Folder.follows(self, parcel: Str) -> Bool {
  any each in @followed { is_same_parcel(each, parcel) }
}

pub spec fn is_same_parcel(a: Str, b: Str) -> Bool { a.lower_ascii() == b.lower_ascii() }
