// People know each other's offers only by name, so a second Ann could pass for the first.
import ./likeness
import ./state { State }

// Someone may keep the name that they have, even if an earlier release gave it out twice.
pub fn may_have(db: State, member_id: Str, name: Str) -> Bool {
  db.names.get(member_id) == name or not is_taken(db, member_id, name)
}

// Whether anyone but this member has that name.
pub fn is_taken(db: State, member_id: Str, name: Str) -> Bool {
  claim result == any other_id: Text {
    other_id != member_id
      and db.names.row(other_id) is some(other)
      and likeness.key(other) == likeness.key(name)
  }

  wanted = likeness.key(name)
  db.names.all().to_map().any((id, other) => id != member_id and likeness.key(other) == wanted)
}
