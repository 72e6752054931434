// A burst is a run of changes of one kind, such as the letters of a word, that's one step of Undo.
//
// A control that makes one change at a time needs no burst, and just calls `studio.change`. One
// that makes many needs a row here. Draw it with a view from views/burst_fields.stet, which ends
// the burst, and give that row both to the view and to `studio.change`.
import ./search/search { Effort }

// `effort` is what the cuts get while the burst lasts. If that's quick, they're searched for
// properly when it ends. Letting go is pressing Enter, leaving the field, or lifting the pointer or
// the key.
pub table Burst | effort: Effort | ends_on_letting_go: Bool {
  // These can change a solid. Their cuts must be put right as soon as the hand lets go, even if the
  // field is as it began, for which the browser reports no change.
  words         | :quick         | true
  size          | :quick         | true
  nudge         | :quick         | true

  // These change no solid, as only piping can curve, so letting go has nothing to put right. Their
  // effort counts only for a change in the middle of a drag, which saves the drag too.
  curve         | :quick         | false
  guest         | :quick         | false
  title         | :full          | false
}
