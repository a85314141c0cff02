// Why a lead's stints are enough to judge its overall deadline.

part of model

// The lead was held after step `n`, and its overall clock had then reached its floor.
internal spec fn Lead.is_stint(self, n: Int, floors: Limits) -> Bool {
  @at(n + 1).held.size >= max(@at(n).held.size + 1, Int(floors.overall))
}

// Lists those steps, up to `end`.
internal spec fn Lead.stints(self, floors: Limits, end: Int) -> [Int] {
  if end <= 0 { return [] }
  @stints(floors, end - 1) + if @is_stint(end - 1, floors) { [end - 1] } else { [] }
}
