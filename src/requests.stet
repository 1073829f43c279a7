// The library ignores a body that its handler doesn't read. But whoever sends {"amount": 400} to
// approve an overrun doesn't mean to approve all of it, so a route refuses what it doesn't take.
import json { Json }
import server/http

data NoFields is Json {}

// Each write that has no fields takes this.
pub type NoBody = http.Body
  where it.bytes.is_empty() or is_empty_object(it.bytes), "must be empty, or an empty object"

fn is_empty_object(body: [u8]) -> Bool {
  _ = json.decode_strict<NoFields>(body) catch _ { return false }
  true
}
