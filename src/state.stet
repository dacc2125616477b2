// The stored data. Its tables are private, so a route can only reach them through this module's
// parts, which ask who is calling.
part access, answers, booking, changes, earnings, editing, lemmas, lookups, planning, programmes
part reinstating, rules, runs, seating, substitutes, terms

import codec
import error
import text_search
import server/http { Request, Response, SignedIn, Staff }
import server/saved_state { Tx }
import server/store
import ./call { Call, Status }
import ./label { Label }
import ./matching { can_take, Candidate, fits, Vacancy }
import ./offer { Occasion, Occasions, Offer, share_of_week }
import ./player { Player }
import ./programme { Programme, ServiceIds }
import ./roster { Chair, Occupant, Roster }
import ./rotation
import ./seat { Doubles, Rate, Seat }
import ./service { Service }
import ./slot { Period, Slot }
import ./statement { Payee, Payroll, Statement }

pub data TokenIndexes { hash: store.Index<Text> }

pub TokenIndexes is store.Indexes<Text, Text> {
  fn add_keys(edit self, _player_id: Text, hash: Text) { @hash.add_unique(hash) }
}

pub data ServiceIndexes { start: store.Index<Moment>, programme: store.Index<Text> }

pub ServiceIndexes is store.Indexes<Text, Service> {
  fn add_keys(edit self, _id: Text, service: Service) {
    @start.add(service.slot.starts)
    if service.programme is some(programme_id) { @programme.add(programme_id) }
  }
}

pub data CallIndexes {
  seat: store.Index<(Text, Int)>,           // booked calls, by service and seat number
  week: store.Index<(Text, Int)>,           // booked calls, by player and week
  turn: store.Index<(Text, Int)>,           // all calls, by player and turn
  start: store.Index<(Text, Moment)>,       // all calls, by player and time
  accepted: store.Index<(Text, Moment)>,    // accepted calls, in the same order
  end: store.Index<(Text, Moment)>,         // booked calls, by player and when they end
  doubling: store.Index<(Text, Int)>,       // calls that double, by player and day
  doubling_turn: store.Index<(Text, Int)>,  // the same calls, by player and turn
}

pub CallIndexes is store.Indexes<(Text, Text), Call> {
  fn add_keys(edit self, key: (Text, Text), made: Call) {
    (service_id, player_id) = key
    @turn.add((player_id, made.turn))
    @start.add((player_id, made.slot.starts))
    if made.status is :accepted { @accepted.add((player_id, made.slot.starts)) }
    if made.seat.is_doubling() {
      @doubling.add((player_id, made.slot.day()))
      @doubling_turn.add((player_id, made.turn))
    }

    if made.is_booked() {
      @seat.add_unique((service_id, made.seat_number))  // so no seat is given to two people
      @week.add((player_id, made.slot.week()))
      @end.add((player_id, made.slot.ends))
    }
  }
}

pub type State {
  players: store.Table<Text, Player> = store.Table(),

  // The hash of each player's token, by their id.
  tokens: store.Table<Text, Text, store.InMemory, TokenIndexes> = store.Table(),

  services: store.Table<Text, Service, store.InMemory, ServiceIndexes> = store.Table(),
  programmes: store.Table<Text, Programme> = store.Table(),
  seats: store.Table<(Text, Int), Seat> = store.Table(),  // by service and number
  rates: store.Table<Text, Rate> = store.Table(),         // for doubling, by instrument

  // By service and player, so nobody has two calls, or two fees, for one service.
  calls: store.Table<(Text, Text), Call, store.InMemory, CallIndexes> = store.Table(),
  latest_turn: Int = 0,
}

pub State is store.Tables

pub const database = saved_state.Database<State>.new()

// The role that sign-in gives a manager. Every player's is 0.
pub const manager_role = 1

// A proof can't tell from a route's `Staff` that its change is made for a manager, so this says so.
pub inline fn write_as_manager(
  request: Request,
  manager: Staff<Text>,
  change: fn(edit State, Tx) -> Response fails error.Error,
) -> Response {
  database.write(request, manager, (state, tx) => {
    if tx.role < manager_role { panic("main lets only a manager in as staff") }
    change(edit state, tx)
  })
}

// Ids are random, since the gaps between counted ones would tell a substitute about other services.
pub fn new_id() -> Text { codec.hex(Random.bytes(16)) }
