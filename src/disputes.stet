// Finds words in dispute that a reuse would copy. A late change to an absorbed paragraph leaves a
// conflict only there, so the paragraph that has its words now may look fit.
import ./claims/reuse_rules { has_all_absorbed, is_part_of }
import ./events { Name }
import ./paragraph { Paragraph }

// Looks for a conflict in this paragraph, in those that it has ever absorbed, and so on, nearest
// first. Two paragraphs may have absorbed each other, so each is visited just once.
pub fn disputed_part(paragraphs: Map<Name, Paragraph>, name: Name) -> Name? {
  claim never panics
  claim if result is some(part) {
    is_part_of(paragraphs, part, name) and paragraphs.get(part)?.standing() == :in_conflict
  } else {
    every part, found in paragraphs {
      if is_part_of(paragraphs, part, name) { found.standing() != :in_conflict }
    }
  }

  var parts = Set.of([name]), visited = 0
  while visited < parts.size {
    invariant parts.has(name) and 0 <= visited <= parts.size
    invariant every each_part in parts { is_part_of(paragraphs, each_part, name) }
    invariant every at in 0..visited {
      if paragraphs.get(parts.key_at(at)) is some(seen) {
        seen.standing() != :in_conflict and every absorbed in seen.absorbed { parts.has(absorbed) }
      }
    }

    part = parts.key_at(visited)
    if paragraphs.get(part) is some(found) {
      if found.standing() == :in_conflict { return part }
      parts.extend(found.absorbed)
    }

    visited += 1
  }

  prove has_all_absorbed(parts, paragraphs)
  none
}
