// Checks of a request that several routes make.
import error { Sentence }
import /src/state { State }
import /src/timeline

// Refuses the request with 400, and names the input that's wrong.
pub fn check_input(is_right: Bool, input: Str, take message: Sentence) {
  if not is_right { fail error.with_field(error.bad_request(message), input) }
}

// Apartments are never removed, so this stays true of the terms once they're saved.
pub fn check_exempt_apartments(state: State, ids: Set<Text>) {
  check_input(ids.all(id => state.apartments.has(id)), "exempt_apartments", "must name apartments")
}

// The quota on dated entries. `owner` is what has them, as in "a head".
pub fn check_entries(count: Int, owner: Literal) {
  if count > timeline.max_entries {
    fail error.conflict("{owner} has at most {timeline.max_entries} entries", code: "too_many")
  }
}
