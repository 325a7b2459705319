// People know each other's offers only by name, so a second Ann could pass for the first.
import unicode
import ./state { State }

// Whether anyone but this member has that name.
pub fn is_taken(db: State, member_id: Str, name: Str) -> Bool {
  claim result == any other_id: Text {
    other_id != member_id
      and db.names.row(other_id) is some(other)
      and unicode.name_key(other) == unicode.name_key(name)
  }

  wanted = unicode.name_key(name)
  db.names.all().to_map().any((id, other) => id != member_id and unicode.name_key(other) == wanted)
}
