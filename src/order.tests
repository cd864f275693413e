// The same order, as a release with that version of the rules would have saved it.
pub fn judged_under(version: Int, take order: Order) -> Order {
  for edit checked in order.drawings { checked.rules_version = version }
  order
}
