// What the players are owed for doubling, worked out from their stored calls.
part of state

// The fee of the player's call for that service, if the call doubles, has that status, and has
// begun. It's owed only if the status is `accepted`.
spec fn State.fee_at(
  self,
  service_id: Str,
  player_id: Str,
  status: Status,
  period: Period,
  now: Moment,
) -> Rate? {
  made = try @calls.row((service_id, player_id))
  if made.status == status and doubles_in(made, period) and made.slot.starts <= now {
    made.seat.doubling_fee
  } else {
    none
  }
}

spec fn doubles_in(made: Call, period: Period) -> Bool {
  made.seat.doubles.size > 0
    and period.from.day_number() <= made.slot.day() <= period.to.day_number()
}

// It has each of those fees exactly once, and no other.
pub spec fn State.is_statement_of(
  self,
  shown: Statement,
  player_id: Str,
  status: Status,
  period: Period,
  now: Moment,
) -> Bool {
  (every service_id: Text {
    shown.fees.count(fee => fee.service == service_id)
      == if @fee_at(service_id, player_id, status, period, now) is none { 0 } else { 1 }
  })
    and (every fee in shown.fees {
      @fee_at(fee.service, player_id, status, period, now) == fee.amount
    })
    and shown.total == shown.fees.sum(fee => seat.Money(fee.amount))
}

pub fn State.statement(
  self,
  viewer: Viewer,
  player_id: Str,
  period: Period,
  now: Moment,
) -> Statement? {
  claim (result is not none)
    == (@players.row(player_id) is not none
      and (viewer.standing is :manager or viewer.id == player_id))
  claim if result is some(shown) { @is_statement_of(shown, player_id, :accepted, period, now) }

  _ = try @player(viewer, player_id)
  @statement_of(player_id, period, now)
}

pub fn State.payroll(self, manager: Staff<Text>, period: Period, now: Moment) -> Payroll {
  claim @are_true_lines(result.players, :accepted, period, now)
  claim @are_true_lines(result.unanswered, :called, period, now)
  claim result.total == result.players.sum(each => each.total)

  // Whoever held a doubling seat when its service began is on it somewhere, answered or not.
  claim every service_id: Text, player_id: Text {
    if @players.row(player_id) is not none
        and @booking(service_id, player_id) is some(made)
        and made.seat.doubles.size > 0
        and period.has(made.slot)
        and made.slot.starts <= now {
      result.players.any(each => each.player == player_id)
        or result.unanswered.any(each => each.player == player_id)
    }
  }

  everyone = @all_players(manager).map(((id, details)) => @lines_for(id, details, period, now))
  (owed, waiting) = (everyone.map(each => each.0), everyone.map(each => each.1))
  prove every player_id: Text {
    @players.row(player_id) is none
      or (owed.any(each => each.player == player_id)
        and waiting.any(each => each.player == player_id))
  }

  (players, unanswered) = (by_name(owed), by_name(waiting))
  Payroll { players, total: players.sum(each => each.total), unanswered }
}

// Everyone who has such a fee has a line, and nobody has two.
spec fn State.are_true_lines(
  self,
  lines: [Payee],
  status: Status,
  period: Period,
  now: Moment,
) -> Bool {
  has_everyone = every service_id: Text, player_id: Text {
    if @players.row(player_id) is not none
        and @fee_at(service_id, player_id, status, period, now) is not none {
      lines.any(each => each.player == player_id)
    }
  }

  has_nobody_twice = every later in 0..lines.size, earlier in 0..later {
    lines[earlier].player != lines[later].player
  }

  has_everyone
    and has_nobody_twice
    and every each in lines { @is_true_line(each, status, period, now) }
}

// It sums up that player's statement.
spec fn State.is_true_line(self, line: Payee, status: Status, period: Period, now: Moment) -> Bool {
  @players.row(line.player) is some(details)
    and line.name == details.name
    and any earned: Statement {
      @is_statement_of(earned, line.player, status, period, now)
        and line.services == earned.fees.size
        and line.total == earned.total
    }
}

// Leaves out those who have no fee, and puts the rest in order.
fn by_name(everyone: [Payee]) -> List<Payee> {
  everyone.filter(each => each.services > 0).sorted_by(each => text_search.fold(each.name))
}

// The player's lines for their accepted calls and their unanswered ones, from one read of them all.
fn State.lines_for(self, id: Str, details: Player, period: Period, now: Moment) -> (Payee, Payee) {
  claim if @players.row(id) == details {
    @is_line_for(result.0, id, :accepted, period, now)
      and @is_line_for(result.1, id, :called, period, now)
  }

  calls = @doubling_calls(id, period)
  (earned, unanswered) =
    (statement.draw_up(calls, :accepted, now), statement.draw_up(calls, :called, now))

  // Each line sums up one of these statements.
  prove @is_statement_of(earned, id, :accepted, period, now)
  prove @is_statement_of(unanswered, id, :called, period, now)
  (earned.summed_up(id, details.name), unanswered.summed_up(id, details.name))
}

spec fn State.is_line_for(
  self,
  line: Payee,
  id: Str,
  status: Status,
  period: Period,
  now: Moment,
) -> Bool {
  line.player == id and @is_true_line(line, status, period, now) and every service_id: Text {
    @fee_at(service_id, id, status, period, now) is none or line.services > 0
  }
}

fn State.statement_of(self, player_id: Str, period: Period, now: Moment) -> Statement {
  claim @is_statement_of(result, player_id, :accepted, period, now)

  statement.draw_up(@doubling_calls(player_id, period), :accepted, now)
}

// By the id of their service, and in order of time.
fn State.doubling_calls(self, player_id: Str, period: Period) -> Map<Text, Call> {
  claim every service_id: Text {
    result.get(service_id)
      == if @calls.row((service_id, player_id)) is some(made) and doubles_in(made, period) {
        some(made)
      } else {
        none
      }
  }

  rows = @doubling_rows(player_id, period.from.day_number(), period.to.day_number())
  in_order = rows.sorted_by(((_, made)) => made.slot.starts)
  Map.of(in_order, (((service_id, _), made)) => (service_id, made))
}

fn State.doubling_rows(
  self,
  player_id: Str,
  first_day: Int,
  last_day: Int,
) -> List<((Text, Text), Call)> {
  claim every (key, made) in result { @calls.row(key) == made and made.seat.doubles.size > 0 }

  claim every (key, made) in result {
    key.1 == player_id and first_day <= made.slot.day() <= last_day
  }

  claim every service_id: Text {
    if @calls.row((service_id, player_id)) is some(made)
        and made.seat.doubles.size > 0
        and first_day <= made.slot.day() <= last_day {
      result.any(row => row.0 == (service_id, player_id))
    }
  }

  @calls
    .all_by(it => it.doubling)
    .from((player_id, first_day))
    .through((player_id, last_day))
    .to_list()
}
