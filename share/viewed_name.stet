// What a form for correcting a name has seen. Both the form and the server judge it here.

// The person whom a lead was looking at, and the number and time of the last correction that they
// were shown. The number is 0 if there was none.
pub data ViewedName { person: Text, version: Int = 0, at: Moment = Moment.epoch() }

// How many of the person's corrections are newer than this view, given when each was made, oldest
// first. It's none if a restored backup has lost the last that was seen, even if another now has
// its number.
pub fn ViewedName.unseen_count(self, made_at: [Moment]) -> Int? {
  if @version == 0 { return made_at.size }
  if not (1 <= @version <= made_at.size) or made_at[@version - 1] != @at { return none }
  made_at.size - @version
}
