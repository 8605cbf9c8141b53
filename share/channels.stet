// The ways to do a step. Where two routes are equally good, the earlier channel is preferred.
pub table Channel | label: Str | phrase: Str {
  online          | "Online"   | "online"
  phone           | "Phone"    | "by phone"
  counter         | "Counter"  | "at a counter"
}
