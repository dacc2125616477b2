// How a manager changes the players, the rates and the schedule.
part of state

pub fn State.add_player(edit self, id: Str, take new: Player) { @players.insert(id, new) }

pub fn State.change_player(
  edit self,
  id: Str,
  change: fn(Player) -> Player fails error.Error,
) -> Player {
  changed = change(error.found(@players.get(id)))
  @players.put(id, changed)
  changed
}

// A player has one token at most, so this ends the one that they had.
pub fn State.set_token(edit self, player_id: Str, hash: Str) {
  if not @players.has(player_id) { fail error.not_found() }
  @tokens.put(player_id, hash)
}

pub fn State.revoke_token(edit self, player_id: Str) {
  if not @players.has(player_id) { fail error.not_found() }
  @tokens.remove(player_id)
}

pub fn State.schedule(edit self, id: Str, take new: Service, now: Moment) {
  if new.slot.has_begun(now) {
    fail error.with_field(error.bad_request("a service has to start in the future"), "starts")
  }

  @services.insert(id, new)
}
