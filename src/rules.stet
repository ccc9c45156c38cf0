// The protocol's three decisions, as pure functions. Their claims are P1, P2 and P3 of SPEC.md.
import ./protocol {
  Amendment, Caps, Decision, Figures, Flight, ParticipantState, Reason, Role, Vote,
}

const timeout_age = 3

pub type Verdict = yes | no(Reason)

// A vote for each participant, at the position of its Role.
pub type Votes = [Vote?; 3]

// The vote function (R4): how a participant answers an amendment that it hasn't seen before.
pub fn vote(role: Role, flight: Flight, amendment: Amendment) -> Verdict {
  spec is_free = flight.lock is none or flight.lock == amendment.id
  spec is_current = amendment.base == flight.revision
  spec passes_own_check = match role {
    :dispatch => amendment.route != flight.route
      or (flight.revision > 1 and flight.figures != amendment.figures)
    :fuel => amendment.figures.fuel <= flight.caps.max_fuel
    :crew => amendment.figures.minutes <= flight.caps.max_minutes
  }

  spec fails_only_own_check = is_free and is_current and not passes_own_check

  claim (result == :yes) == (is_free and is_current and passes_own_check)
  claim (result == :no(:busy)) == not is_free
  claim (result == :no(:stale)) == (is_free and not is_current)
  claim (result == :no(:unchanged)) == (fails_only_own_check and role == :dispatch)
  claim (result == :no(:fuel)) == (fails_only_own_check and role == :fuel)
  claim (result == :no(:duty)) == (fails_only_own_check and role == :crew)

  if flight.lock is some(holder) and holder != amendment.id { return :no(:busy) }
  if amendment.base != flight.revision { return :no(:stale) }
  match role {
    :dispatch if is_unchanged(flight, amendment) => :no(:unchanged)
    :fuel if is_over_own_cap(role, amendment.figures, flight.caps) => :no(:fuel)
    :crew if is_over_own_cap(role, amendment.figures, flight.caps) => :no(:duty)
    :dispatch | :fuel | :crew => :yes
  }
}

// The first route has no figures to compare.
fn is_unchanged(flight: Flight, amendment: Amendment) -> Bool {
  amendment.route == flight.route
    and (flight.figures is none or flight.figures == amendment.figures)
}

// Whether these figures are over the cap that this participant checks (R4, R16).
pub fn is_over_own_cap(role: Role, figures: Figures, caps: Caps) -> Bool {
  match role {
    :dispatch => false
    :fuel => figures.fuel > caps.max_fuel
    :crew => figures.minutes > caps.max_minutes
  }
}

pub fn is_over_either_cap(figures: Figures, caps: Caps) -> Bool {
  is_over_own_cap(:fuel, figures, caps) or is_over_own_cap(:crew, figures, caps)
}

// The decision function (R6). Returns none if the amendment stays open.
pub fn decide(votes: Votes, age: Int) -> Decision? {
  spec all_yes = votes[0] == :yes and votes[1] == :yes and votes[2] == :yes
  spec any_no = votes[0] == :no or votes[1] == :no or votes[2] == :no

  claim (result == :commit) == all_yes
  claim (result == :abort) == (any_no or (not all_yes and age >= 3))
  claim (result is none) == (not any_no and not all_yes and age < 3)

  if votes.any(held => held == :no) { return :abort }
  if votes.all(held => held == :yes) { return :commit }
  if age >= timeout_age { :abort } else { none }
}

// The decision-receipt function (R7). The state of an amendment that was never seen is none.
pub fn state_after(state: ParticipantState?, decision: Decision) -> ParticipantState? {
  claim (result == :active) == (state == :active or (state == :prepared and decision == :commit))
  claim (result == :aborted)
    == (state == :aborted or (decision == :abort and (state == :prepared or state is none)))
  claim if result != :active and result != :aborted { result == state }

  match (state, decision) {
    (some(:prepared), :commit) => :active
    (some(:prepared) | none, :abort) => :aborted
    else => state
  }
}

// A swap never forces a change of route. If a flight needs more than the new caps, then an
// amendment that fits both them and the present ones gets everyone's yes, whatever its route.
pub proof fn amendment_that_fits_a_swap_passes(
  flight: Flight,
  swapped: Caps,
  amendment: Amendment,
) {
  require flight.figures is some(flown) and not flown.are_within(swapped)
  require flight.lock is none and amendment.base == flight.revision
  require amendment.figures.are_within(flight.caps) and amendment.figures.are_within(swapped)

  claim every role: Role { vote(role, flight, amendment) == :yes }
}

// A second decision, even a contrary one, never undoes what a first one did.
pub proof fn outcome_is_final(state: ParticipantState, first: Decision, second: Decision) {
  claim state_after(state_after(state, first), second) == state_after(state, first)
}
