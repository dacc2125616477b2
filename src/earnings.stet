// What the players are owed for doubling, worked out from their stored calls.
part of state

// The fee of the player's call for that service, if the call doubles, has that status, and has
// begun. It's owed only if the status is `accepted`.
spec fn State.fee_at(
  self,
  service_id: Str,
  player_id: Str,
  status: Status,
  period: Period,
  now: Moment,
) -> Rate? {
  made = try @calls.row((service_id, player_id))
  if doubles_in(made, status, period) and made.slot.starts <= now {
    made.seat.doubling_fee
  } else {
    none
  }
}

spec fn doubles_in(made: Call, status: Status, period: Period) -> Bool {
  made.status == status
    and made.seat.doubles.size > 0
    and period.from.day_number() <= made.slot.day() <= period.to.day_number()
}

// It has each of those fees exactly once, and no other.
pub spec fn State.is_statement_of(
  self,
  shown: Statement,
  player_id: Str,
  status: Status,
  period: Period,
  now: Moment,
) -> Bool {
  (every service_id: Text {
    shown.fees.count(fee => fee.service == service_id)
      == if @fee_at(service_id, player_id, status, period, now) is none { 0 } else { 1 }
  })
    and (every fee in shown.fees {
      @fee_at(fee.service, player_id, status, period, now) == fee.amount
    })
    and shown.total == shown.fees.sum(fee => seat.Money(fee.amount))
}

pub fn State.statement(
  self,
  viewer: Viewer,
  player_id: Str,
  period: Period,
  now: Moment,
) -> Statement? {
  claim (result is not none)
    == (@players.row(player_id) is not none
      and (viewer.standing is :manager or viewer.id == player_id))
  claim if result is some(shown) { @is_statement_of(shown, player_id, :accepted, period, now) }

  _ = try @player(viewer, player_id)
  @statement_of(player_id, :accepted, period, now)
}

pub fn State.payroll(self, manager: Staff<Text>, period: Period, now: Moment) -> Payroll {
  claim @are_true_lines(result.players, :accepted, period, now)
  claim @are_true_lines(result.unanswered, :called, period, now)
  claim result.total == result.players.sum(each => each.total)

  // Whoever held a doubling seat when its service began is on it somewhere, answered or not.
  claim every service_id: Text, player_id: Text {
    if @players.row(player_id) is not none
        and @booking(service_id, player_id) is some(made)
        and made.seat.doubles.size > 0
        and period.has(made.slot)
        and made.slot.starts <= now {
      result.players.any(each => each.player == player_id)
        or result.unanswered.any(each => each.player == player_id)
    }
  }

  players = @payees(manager, :accepted, period, now)
  unanswered = @payees(manager, :called, period, now)
  Payroll { players, total: players.sum(each => each.total), unanswered }
}

// Everyone who has such a fee has a line, and nobody has two.
spec fn State.are_true_lines(
  self,
  lines: [Payee],
  status: Status,
  period: Period,
  now: Moment,
) -> Bool {
  has_everyone = every service_id: Text, player_id: Text {
    if @players.row(player_id) is not none
        and @fee_at(service_id, player_id, status, period, now) is not none {
      lines.any(each => each.player == player_id)
    }
  }

  has_nobody_twice = every later in 0..lines.size, earlier in 0..later {
    lines[earlier].player != lines[later].player
  }

  has_everyone
    and has_nobody_twice
    and every each in lines { @is_true_line(each, status, period, now) }
}

// It sums up that player's statement.
spec fn State.is_true_line(self, line: Payee, status: Status, period: Period, now: Moment) -> Bool {
  @players.row(line.player) is some(details)
    and line.name == details.name
    and any earned: Statement {
      @is_statement_of(earned, line.player, status, period, now)
        and line.services == earned.fees.size
        and line.total == earned.total
    }
}

fn State.payees(
  self,
  manager: Staff<Text>,
  status: Status,
  period: Period,
  now: Moment,
) -> List<Payee> {
  claim @are_true_lines(result, status, period, now)

  everyone = @all_players(manager).map(((id, details)) => @payee(id, details, status, period, now))
  prove every player_id: Text {
    @players.row(player_id) is none or everyone.any(each => each.player == player_id)
  }

  everyone.filter(each => each.services > 0).sorted_by(each => text_search.fold(each.name))
}

fn State.payee(
  self,
  id: Str,
  details: Player,
  status: Status,
  period: Period,
  now: Moment,
) -> Payee {
  claim result.player == id
  claim if @players.row(id) == details { @is_true_line(result, status, period, now) }
  claim every service_id: Text {
    @fee_at(service_id, id, status, period, now) is none or result.services > 0
  }

  earned = @statement_of(id, status, period, now)
  Payee { player: id, name: details.name, services: earned.fees.size, total: earned.total }
}

fn State.statement_of(
  self,
  player_id: Str,
  status: Status,
  period: Period,
  now: Moment,
) -> Statement {
  claim @is_statement_of(result, player_id, status, period, now)

  statement.draw_up(@doubling_calls(player_id, status, period), now)
}

// By the id of their service, and in order of time.
fn State.doubling_calls(self, player_id: Str, status: Status, period: Period) -> Map<Text, Call> {
  claim every service_id: Text {
    result.get(service_id)
      == if @calls.row((service_id, player_id)) is some(made) and doubles_in(made, status, period) {
        some(made)
      } else {
        none
      }
  }

  rows = @doubling_rows(player_id, period.from.day_number(), period.to.day_number())
  in_order =
    rows.filter(((_, made)) => made.status == status).sorted_by(((_, made)) => made.slot.starts)
  Map.of(in_order, (((service_id, _), made)) => (service_id, made))
}

fn State.doubling_rows(
  self,
  player_id: Str,
  first_day: Int,
  last_day: Int,
) -> List<((Text, Text), Call)> {
  claim every (key, made) in result { @calls.row(key) == made and made.seat.doubles.size > 0 }

  claim every (key, made) in result {
    key.1 == player_id and first_day <= made.slot.day() <= last_day
  }

  claim every service_id: Text {
    if @calls.row((service_id, player_id)) is some(made)
        and made.seat.doubles.size > 0
        and first_day <= made.slot.day() <= last_day {
      result.any(row => row.0 == (service_id, player_id))
    }
  }

  @calls
    .all_by(it => it.doubling)
    .from((player_id, first_day))
    .through((player_id, last_day))
    .to_list()
}
