// What the route modules share about requests.

// The most that a body can have, unless its route sets another limit.
pub const max_body_kib = 64
pub const max_body_bytes = max_body_kib * 1_024

// The path of a route such as "POST /join". A route that has a rule outside its handler is a
// constant, which that rule also uses, so that renaming the route can't lose the rule.
pub fn path_of(route: Str) -> Str {
  route.cut(' ').1 else panic("a route has a method and a path")
}
