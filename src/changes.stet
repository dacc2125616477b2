// How a manager changes the players, the rates and the schedule.
part of state

pub fn State.add_player(edit self, id: Str, take new: Player) { @players.insert(id, new) }
