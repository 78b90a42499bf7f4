// Decides which of a batch's commands may start. The sets' builds are numbered first, and then the
// fillers.
import search/lab { Failure, Outcome }

// The right to run one build's command. It can't be copied, and only a Rota gives one out.
pub unique type Permit { pub readonly at: Size }

// A filler goes back to waiting when it ends.
type State = waiting | running | ended(Outcome)

pub type Rota {
  build_count: Size,
  states: List<State>,
  filler_failure: Failure? = none,
  has_failed_reference: Bool = false,
}
  claim @build_count <= @states.size
  claim every at in @build_count..@states.size { @states[at] is not :ended(_) }

  // No more permits are out than there are builds, or than one build and all of the fillers.
  claim @states.count(state => state == :running)
    <= max(@build_count, @states.size - @build_count + 1)

pub fn Rota.new(build_count: Size, filler_count: Size) -> Rota {
  claim result.build_count == build_count and result.states.size == build_count + filler_count
  claim not result.has_failed_reference
  claim result.filler_failure is none and every state in result.states { state == :waiting }

  Rota { build_count, states: List.filled(build_count + filler_count, State.waiting) }
}

// After a filler or a reference fails, the batch's times are of no use, so no more fillers are
// started.
pub fn Rota.next_permit(edit self) -> Permit? {
  claim @build_count == old @build_count and @filler_failure == old @filler_failure
  claim @has_failed_reference == old @has_failed_reference
  claim if @has_failed_reference and result is some(permit) { permit.at < @build_count }

  // A build has one permit at a time.
  claim if result is some(permit) {
    (old @states).get(permit.at) == :waiting
      and @states == (old @states).with_item_at(permit.at, :running)
  } else {
    @states == old @states
  }

  // While a set's command has yet to end, a permit is only refused if the load is full.
  claim if result is none
      and @filler_failure is none
      and not @has_failed_reference
      and any at in 0..@build_count { @states[at] is not :ended(_) } {
    @states.count(state => state == :running) >= @states.size - @build_count + 1
  }

  filler_count = @states.size - @build_count
  if @states.count(state => state == :running) >= max(@build_count, filler_count + 1) {
    return none
  }

  at = try @states.find(:waiting)
  needs_fillers =
    @filler_failure is none and not @has_failed_reference and @states[..@build_count].has(:running)
  if at >= @build_count and not needs_fillers { return none }

  @states[at] = :running
  Permit { at }
}

pub fn Rota.hand_back(edit self, take permit: Permit, take outcome: Outcome, is_reference: Bool) {
  claim @build_count == old @build_count
  claim @has_failed_reference
    == (old @has_failed_reference or (is_reference and outcome is :failed(_)))
  claim @states == (old @states).with_item_at(
    permit.at,
    if permit.at < @build_count { :ended(outcome) } else { :waiting },
  )

  // No filler's failure goes unreported, and no set's is taken for one.
  claim (@filler_failure is not none)
    == (old @filler_failure is not none or (permit.at >= @build_count and outcome is :failed(_)))

  if is_reference and outcome is :failed(_) { @has_failed_reference = true }
  if permit.at < @build_count {
    @states[permit.at] = :ended(outcome)
  } else {
    @states[permit.at] = :waiting
    if @filler_failure is none and outcome is :failed(failure) { @filler_failure = failure }
  }
}

pub fn Rota.outcome_of(self, at: Size) -> Outcome {
  claim @states.get(at) == :ended(result)

  :ended(outcome) = @states[at] else panic("every build's command has ended")
  outcome
}

pub fn Rota.first_filler_failure(self) -> Failure? { @filler_failure }
