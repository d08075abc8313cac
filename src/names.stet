// No customer or track is given a name that another has.
import ./state

// The id of the row that has this name already, if that stops row `id` from taking it. `ids_with`
// gives the ids that an index has under a `name_key`.
pub fn taken_by(id: Str, name: Str, old_name: Text?, ids_with: fn(Text) -> List<Text>) -> Text? {
  // Older releases let in twins, whose names differ only in their spaces. Each may keep its own.
  if name == old_name { return none }
  ids_with(state.name_key(name)).first_where(other => other != id)
}
