// Why a visit's readings are enough to judge its deadline.

part of model

internal spec fn Lead.moves_at(self, n: Int) -> Bool {
  0 <= @step(n).code <= no_stage and @step(n).code != @at(n).stage
}

// The step after `n` is a move or a pause, and the visit's clock had then reached its floor.
internal spec fn Lead.is_read(self, n: Int, floors: Limits) -> Bool {
  (@moves_at(n + 1) or @step(n + 1).code == pause_code)
    and floors.visit.get(@at(n + 1).stage) is some(floor)
    and @at(n + 1).visit_held() >= floor
}
