// Why naming more symbols doesn't change the meaning of what has already been read.
part of parse

proof fn side_stays(
  side: Side,
  names: [Text],
  states: [Text],
  before: [Quantity],
  after: [Quantity],
) {
  require before.is_prefix_of(after), is_side(side.state, side.substances, names, states, before)
  claim is_side(side.state, side.substances, names, states, after)
}

proof fn rate_stays(step: Step, rate: Rate, before: [Quantity], after: [Quantity]) {
  require before.is_prefix_of(after), has_rate(step, rate, before)
  claim has_rate(step, rate, after)
}

proof fn steps_stay(
  steps: [Step],
  written: [Direction],
  states: [Text],
  before: [Quantity],
  after: [Quantity],
) {
  require before.is_prefix_of(after), are_steps_for(steps, written, states, before)
  claim are_steps_for(steps, written, states, after)

  prove every at, step in steps { is_step_for(step, written[at], states, after) } by {
    side_stays(
      Side { state: step.from, substances: step.bound },
      written[at].from,
      states,
      before,
      after,
    )
    side_stays(
      Side { state: step.to, substances: step.released },
      written[at].to,
      states,
      before,
      after,
    )
  }
}
