// Proves what a substitute's replies can tell them. Nothing calls this code. Each handler that's
// open to a substitute only passes its inputs to one of the `_reply` functions below, so put any
// new logic in those.
import error
import server/http { SignedIn }
import server/saved_state { Tx }
import ../slot { Period }
import ../state { State }
import ./calls
import ./fees
import ./players
import ./programmes
import ./rosters
import ./services
import ./times { Paging }
import ./views { service_view, ServiceView }

// Every GET that a substitute may send. GET /me is `player` with their own id.
pub type Get =
  | player(id: Text)
  | service(id: Text)
  | roster(id: Text)
  | programme(id: Text)
  | statement(id: Text, period: Period, now: Moment)
  | calls(id: Text, period: Period, paging: Paging)
  | schedule(period: Period, paging: Paging)

fn refusal_of(state: State, caller: SignedIn<Text>, get: Get) -> error.Error? {
  {
    match get {
      :player(id) => _ = players.show_reply(state, caller, id)
      :service(id) => _ = services.show_reply(state, caller, id)
      :roster(id) => _ = rosters.show_reply(state, caller, id)
      :programme(id) => _ = programmes.show_reply(state, caller, id)
      :statement(id, period, now) => _ = fees.statement_reply(state, caller, id, period, now)
      :calls(id, period, paging) => _ = calls.list_reply(state, caller, id, period, paging)
      :schedule(period, paging) => _ = services.list_reply(state, caller, period, paging)
    }
  } catch refusal {
    return refusal
  }

  none
}

// Whether a GET is refused, and in what words, depends on nothing that's hidden from them. So an id
// that they guess is refused just as if it didn't exist.
pub fn refusals_tell_nothing(
  a: State,
  b: State,
  caller: SignedIn<Text>,
  get: Get,
) -> ProofOnly<Bool> fails nothing {
  claim if a.is_substitute(caller.id, caller.role) and a.looks_the_same_to(caller.id, b) { result }

  (first, second) = (refusal_of(a, caller, get), refusal_of(b, caller, get))
  proof_only(identical(first, second))
}

// Every POST that a player may send. The id is a service's for the first two.
pub type Answer = accept | decline | accept_programme | decline_programme

// Nor does the refusal that they get if they try to answer a call.
pub fn answers_tell_nothing(
  edit a: State,
  edit b: State,
  tx: Tx,
  id: Str,
  player_id: Str,
  sent: Answer,
) -> ProofOnly<Bool> fails nothing {
  claim if (old a).is_substitute(tx.user_id, tx.role)
      and (old b).is_substitute(tx.user_id, tx.role) {
    result
  }

  first = answer(edit a, tx, id, player_id, sent)
  second = answer(edit b, tx, id, player_id, sent)
  proof_only(first is not none and identical(first, second))
}

fn answer(edit state: State, tx: Tx, id: Str, player_id: Str, sent: Answer) -> error.Error? {
  {
    match sent {
      :accept => state.accept(state.author(tx), id, player_id, tx.now)
      :decline => state.decline(state.author(tx), id, player_id, tx.now)
      :accept_programme => state.accept_programme(state.author(tx), id, player_id, tx.now)
      :decline_programme => state.decline_programme(state.author(tx), id, player_id, tx.now)
    }
  } catch refusal {
    return refusal
  }

  none
}

// Nor does anything in the reply about a player or a service.
pub proof fn details_tell_nothing(a: State, b: State, caller: SignedIn<Text>, id: Str) {
  require a.is_substitute(caller.id, caller.role) and a.looks_the_same_to(caller.id, b)
  claim if players.show_reply(a, caller, id) returns first
      and players.show_reply(b, caller, id) returns second {
    first == second
  }

  claim if services.show_reply(a, caller, id) returns first
      and services.show_reply(b, caller, id) returns second {
    first == second
  }
}

// A proof can't tell that a walk gives the same rows in two states, so these say what's in each
// reply. The order of its items, and where a page ends, are only tested.
pub proof fn lists_show_only_their_own(
  state: State,
  caller: SignedIn<Text>,
  id: Str,
  period: Period,
  paging: Paging,
  now: Moment,
) {
  require state.is_substitute(caller.id, caller.role)
  claim if services.list_reply(state, caller, period, paging) returns reply {
    every shown in reply.services {
      state.accepted_engagement(caller.id, shown.id) is some(own)
        and shown == service_view(shown.id, own.service)
    }
  }

  claim if calls.list_reply(state, caller, id, period, paging) returns reply {
    every shown in reply.calls {
      state.accepted_engagement(caller.id, shown.service.id) is some(own)
        and shown == calls.view(own)
    }
  }

  claim if fees.statement_reply(state, caller, id, period, now) returns reply {
    state.is_statement_of(reply, caller.id, :accepted, period, now)
  }

  // The chair's number does depend on who sits ahead of them. NOTES.md allows that.
  claim if rosters.show_reply(state, caller, id) returns reply {
    state.has_accepted(caller.id, id) and state.is_own_part_of_roster(reply, id, caller.id)
  }
}

// A programme has each service once at most, so its length tells them nothing more.
pub proof fn programmes_show_only_their_own(state: State, caller: SignedIn<Text>, id: Str) {
  require state.is_substitute(caller.id, caller.role)
  claim if programmes.show_reply(state, caller, id) returns reply {
    every each in reply.services {
      shown = each.service.value
      state.accepted_engagement(caller.id, shown.id) is some(own)
        and shown == service_view(shown.id, own.service)
        and state.is_own_part_of_roster(each.roster, shown.id, caller.id)
    }
  }

  claim if programmes.show_reply(state, caller, id) returns reply {
    every later in 0..reply.services.size, earlier in 0..later {
      reply.services[earlier].service.value.id != reply.services[later].service.value.id
    }
  }
}
