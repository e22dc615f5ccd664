// The stored data as routing sees it at a given moment. Nothing here changes any state.
import ./backlogs { Backlogs, Waiting }
import ./bundles { Bundle, Job }
import ./names { Name }
import ./offers { Offer }
import ./outlook { Outlook }
import ./policy { Policy, is_recent_spec }
import ./rejection { Rejection }
import ./state { State }

// ## Stations

// The station's open offers and their tickets, oldest first, without those that are unanswered.
pub fn offers_on_the_way(
  state: State,
  name: Name,
  policy: Policy,
  now: Moment,
) -> List<(Name, Offer)> {
  claim result == state.offers_to(name)
    .filter(((_, offer)) => is_recent_spec(offer.made, policy.max_silence, now))

  state.offers_to(name).filter(((_, offer)) => not policy.is_unanswered(offer, now))
}

// Whether `view` is the outlook of the station with that name.
pub spec fn has_outlook(
  state: State,
  name: Name,
  view: Outlook,
  policy: Policy,
  now: Moment,
) -> Bool {
  reserved = outlook.pieces_in(state.offers_to(name))
  state.stations.row(name) is some(stored)
    and view.describes(stored, offers_on_the_way(state, name, policy, now), reserved, policy, now)
}

pub fn outlook_of(state: State, name: Name, policy: Policy, now: Moment) -> Outlook {
  claim succeeds == (state.stations.row(name) is not none)
  claim if succeeds { has_outlook(state, name, result, policy, now) }

  stored = state.stations.get(name) else fail Rejection.missing
  Outlook(stored, offers_on_the_way(state, name, policy, now), state.reserved_at(name), policy, now)
}

pub fn all_outlooks(state: State, policy: Policy, now: Moment) -> Map<Name, Outlook> {
  claim succeeds and every name: Name { result.has(name) == (state.stations.row(name) is not none) }
  claim succeeds and every name, view in result { has_outlook(state, name, view, policy, now) }

  var by_name = Map<Name, Outlook>()
  for name in state.stations.all().keys() { by_name[name] = outlook_of(state, name, policy, now) }
  by_name
}

// ## Queues

// How a backlog has to list a queued bundle.
pub spec fn as_waiting(ticket: Name, bundle: Bundle, policy: Policy, now: Moment) -> Waiting {
  is_overdue = not is_recent_spec(bundle.arrived, policy.max_wait, now)
  Waiting { ticket, pieces: bundle.pieces, turn: bundle.turn, is_overdue }
}

spec fn is_queued(state: State, job: Job, waiting: Waiting, policy: Policy, now: Moment) -> Bool {
  state.queued.row(waiting.ticket) is some(bundle)
    and bundle.job == job
    and waiting == as_waiting(waiting.ticket, bundle, policy, now)
}

pub fn all_backlogs(state: State, policy: Policy, now: Moment) -> Backlogs {
  claim every job: Job {
    every each: Waiting {
      backlogs.lists(result, job, each) == is_queued(state, job, each, policy, now)
    }
  }

  var by_job: Backlogs = Map()
  var rows = state.queued.all().to_list()
  rows.sort_by_int(((_, bundle)) => bundle.turn)
  for done, (ticket, bundle) in rows {
    invariant every job: Job {
      every each: Waiting {
        backlogs.lists(by_job, job, each)
          == (is_queued(state, job, each, policy, now)
            and rows[..done].any(row => row.0 == each.ticket))
      }
    }

    backlogs.add(edit by_job, ticket, bundle, policy.is_overdue(bundle.arrived, now))
  }

  by_job
}
