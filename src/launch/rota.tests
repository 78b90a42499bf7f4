type Count = Int where 0 <= it <= 4

// Asks for a permit, or ends one of those that are out.
type Step = ask | end(which: u8, has_failed: Bool)

test "permits that overlap keep to the limit, and no build has two at once" (
  build_count: Count,
  filler_count: Count,
  reference_count: Count,
  steps: List<Step>,
) {
  failure = Failure { stage: :benchmark, cause: :exited(1) }
  var rota = Rota.new(build_count, filler_count), out = List<Permit>()
  var outcomes = Map<Int, Outcome>(), has_filler_failed = false, has_reference_failed = false
  for number, step in steps {
    match step {
      :ask => {
        is_needed =
          outcomes.size < build_count and not has_filler_failed and not has_reference_failed
        if rota.next_permit() is some(permit) {
          expect not out.any(other => other.at == permit.at) and not outcomes.has(permit.at)
          expect permit.at < build_count or is_needed
          out.push(permit)
        } else if is_needed {
          expect out.size >= filler_count + 1
        }
      }
      :end(which, has_failed) => if not out.is_empty() {
        permit = out.remove(Int(which) % out.size)
        outcome: Outcome = if has_failed { :failed(failure) } else { :took(number * 1ms) }
        if permit.at < build_count {
          outcomes[permit.at] = outcome
        } else if has_failed {
          has_filler_failed = true
        }

        is_reference = permit.at < min(reference_count, build_count)
        if is_reference and has_failed { has_reference_failed = true }
        rota.hand_back(permit, outcome, is_reference)
      }
    }

    expect out.size <= max(build_count, filler_count + 1)
  }

  for at, outcome in outcomes { expect rota.outcome_of(at) == outcome }
  expect (rota.first_filler_failure() is not none) == has_filler_failed
}
