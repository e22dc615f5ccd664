// The harms that the node is there to prevent. `commands.next_move` claims that its choice does
// none of them. They go by what a station has itself reported or accepted, and not by its Outlook.
import ./names { Name }
import ./outlook
import ./policy { Policy, is_recent_spec }
import ./promises { is_busy, may_send }
import ./state { State }
import ./views

// A busy line hasn't had the time to set up for its new style and sew it, and is sent a bundle of
// another. That costs it no further change only if a cart has lately left for it with that style.
pub spec fn breaks_run(
  state: State,
  ticket: Name,
  name: Name,
  policy: Policy,
  now: Moment,
) -> Bool {
  station = state.stations.row(name) else return false
  bundle = state.queued.row(ticket) else return false
  station.is_busy()
    and station.style is not none
    and station.style != bundle.job.style
    and station.run_started is some(start)
    and policy.run_lasts(station, station.style, start, now)
    and not any (_, offer) in state.offers_to(name) {
      offer.bundle.job.style == bundle.job.style
        and is_recent_spec(offer.made, policy.max_silence, now)
    }
}

pub proof fn safe_offer_keeps_run(
  state: State,
  ticket: Name,
  name: Name,
  policy: Policy,
  now: Moment,
) {
  claim if may_send(state, ticket, name, policy, now) {
    not breaks_run(state, ticket, name, policy, now)
  }
}

// A line is sent a style that isn't its planned one, though it's fed, or though it's busy and would
// have to change to that style.
pub spec fn breaks_plan(
  state: State,
  ticket: Name,
  name: Name,
  policy: Policy,
  now: Moment,
) -> Bool {
  station = state.stations.row(name) else return false
  bundle = state.queued.row(ticket) else return false
  coming = views.offers_on_the_way(state, name, policy, now)
  step = outlook.steps_left(station, coming).first() else return false
  bundle.job.style != step.style
    and ((is_busy(station, coming) and outlook.style_after(station, coming) != bundle.job.style)
      or any other: Name { feeds(state, other, name, policy, now) })
}

// The bundle is of the line's planned style, and will fit once the line has sewn all that it can.
pub spec fn feeds(state: State, ticket: Name, name: Name, policy: Policy, now: Moment) -> Bool {
  station = state.stations.row(name) else return false
  bundle = state.queued.row(ticket) else return false
  coming = views.offers_on_the_way(state, name, policy, now)
  unanswered = outlook.pieces_in(state.offers_to(name)) - outlook.pieces_in(coming)
  stuck = station.pieces_stuck() + outlook.pieces_stuck(station, coming)
  outlook.steps_left(station, coming).first()?.style == bundle.job.style
    and station.machines_for(bundle.job) > 0
    and unanswered + stuck + bundle.pieces <= station.capacity
}

// A line stands idle, and no cart has lately left for it, while a bundle that it could sew waits
// here.
pub spec fn is_starved(
  state: State,
  name: Name,
  ticket: Name,
  policy: Policy,
  now: Moment,
) -> Bool {
  station = state.stations.row(name) else return false
  bundle = state.queued.row(ticket) else return false
  offers = state.offers_to(name)
  policy.believes_spec(station, now)
    and not station.is_busy()
    and offers.all(((_, offer)) => not is_recent_spec(offer.made, policy.max_silence, now))
    and station.machines_for(bundle.job) > 0
    and station.has_room_for(outlook.pieces_in(offers) + bundle.pieces)
}

// A cart that's sent to such a line is likely to come back with its bundle.
pub spec fn keeps_refusing(state: State, name: Name, policy: Policy, now: Moment) -> Bool {
  state.stations.row(name) is some(station) and policy.is_doubted_spec(station, now)
}
