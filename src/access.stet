// Who may see what. Whatever a caller may not see is reported exactly as if it didn't exist.
part of state

// Who is asking. Only this module can make one, so a route can't ask as someone else.
pub check Viewer { id: Text, standing: Standing }

type Standing = manager | member | substitute

pub fn State.viewer(self, caller: SignedIn<Text>) -> Viewer {
  claim @is_viewer_for(result, caller.id, caller.role)

  @viewer_for(caller.id, caller.role)
}

// Whoever a change is made for, as the rules will see them.
pub fn State.author(self, tx: Tx) -> Viewer {
  claim @is_viewer_for(result, tx.user_id, tx.role)

  @viewer_for(tx.user_id, tx.role)
}

spec fn State.is_viewer_for(self, viewer: Viewer, id: Str, role: Int) -> Bool {
  viewer.id == id
    and (viewer.standing is :manager) == (role >= manager_role)
    and (viewer.standing is :member) == (role < manager_role and @players.row(id)?.role == :member)
}

// A player's role is looked up on each request, so a change to it applies at once.
fn State.viewer_for(self, id: Str, role: Int) -> Viewer {
  if role >= manager_role { return Viewer { id, standing: :manager } }

  own = @players.get(id) else panic("only a player has a token, and none is ever removed")
  standing: Standing = match own.role {
    :member => :member
    :substitute => :substitute
  }

  Viewer { id, standing }
}

pub fn State.token_holder(self, hash: Str) -> Text? {
  (player_id, _) = try @tokens.find(it => it.hash, hash)
  player_id
}

// A player's details, calls and fees are for them and the managers.
fn Viewer.may_see_affairs_of(self, player_id: Str) -> Bool {
  @standing is :manager or @id == player_id
}

pub fn State.player(self, viewer: Viewer, id: Str) -> Player? {
  claim result
    == if viewer.standing is :manager or viewer.id == id { @players.get(id) } else { none }

  if viewer.may_see_affairs_of(id) { @players.get(id) } else { none }
}

pub fn State.all_players(self, _manager: Staff<Text>) -> List<(Text, Player)> {
  @players.all().to_list()
}

pub spec fn State.is_substitute(self, id: Str, role: Int) -> Bool {
  role < manager_role and @players.row(id)?.role == :substitute
}

pub spec fn State.has_accepted(self, player_id: Str, service_id: Str) -> Bool {
  @calls.row((service_id, player_id))?.status == :accepted
}

// The player's own call for that service, and the service, if they've accepted it.
pub spec fn State.accepted_engagement(self, player_id: Str, service_id: Str) -> Engagement? {
  if not @has_accepted(player_id, service_id) { return none }
  Engagement {
    service_id,
    service: try @services.row(service_id),
    call: try @calls.row((service_id, player_id)),
    player: try @players.row(player_id),
  }
}

// The two states have the same details for this player, and the same engagements that they've
// accepted. Anything else may differ, even how many seats those services have.
pub spec fn State.looks_the_same_to(self, player_id: Str, other: State) -> Bool {
  @players.row(player_id) == other.players.row(player_id) and every service_id: Text {
    match (
      @accepted_engagement(player_id, service_id),
      other.accepted_engagement(player_id, service_id),
    ) {
      (some(a), some(b)) => a.call == b.call
        and a.service == Service { ..b.service, seats_added: a.service.seats_added }
      (none, none) => true
      else => false
    }
  }
}

// Returns none if the viewer may not see this service.
pub fn State.service(self, viewer: Viewer, id: Str) -> Service? {
  claim if viewer.standing is :substitute and not @has_accepted(viewer.id, id) {
    result is none
  } else {
    result == @services.get(id)
  }

  if viewer.standing is :substitute {
    own = try @calls.get((id, viewer.id))
    if own.status is not :accepted { return none }
  }

  @services.get(id)
}

// A programme and those of its services that the viewer may see, or none if they may see none.
pub fn State.programme(self, viewer: Viewer, id: Str) -> (Programme, List<(Text, Service)>)? {
  claim (result is not none) == any service_id: Text {
    @service(viewer, service_id) is some(found) and found.programme is some(own) and own == id
  }

  claim if result is some((_, shown)) {
    (every (service_id, found) in shown { @service(viewer, service_id) == found })
      and every later in 0..shown.size, earlier in 0..later { shown[earlier].0 != shown[later].0 }
  }

  shown = @services_in(id).filter(((service_id, _)) => @service(viewer, service_id) is not none)
  if shown.is_empty() { return none }
  (@programmes.get(id) else panic("a programme goes only with its last service"), shown)
}

// One page of the services that the viewer may see, in order of time.
pub fn State.schedule_page(
  self,
  viewer: Viewer,
  period: Period,
  cursor: Str,
  limit: Int,
) -> store.Page<(Text, Service)> {
  claim if succeeds and viewer.standing is :substitute {
    every item in result.items { @accepted_engagement(viewer.id, item.0)?.service == item.1 }
  }

  if viewer.standing is :substitute {
    own = @calls_page(viewer, viewer.id, period, cursor, limit)
      else panic("a substitute is a player")
    return store.Page {
      items: own.items.map(each => (each.service_id, each.service)),
      next: own.next,
    }
  }

  @services
    .all_by(it => it.start)
    .from(period.earliest_start())
    .through(period.latest_start())
    .page(cursor, limit, (id, found) => {
      if period.has(found.slot) { some((id, found)) } else { none }
    })
}

pub fn State.all_rates(self, _manager: Staff<Text>) -> Map<Text, Rate> { @rates.all().to_map() }

pub data Engagement { service_id: Text, service: Service, call: Call, player: Player }

// One page of a player's calls, in order of time.
pub fn State.calls_page(
  self,
  viewer: Viewer,
  player_id: Str,
  period: Period,
  cursor: Str,
  limit: Int,
) -> store.Page<Engagement>? {
  claim if succeeds and viewer.standing is :substitute and result is some(page) {
    player_id == viewer.id
      and every item in page.items { @accepted_engagement(viewer.id, item.service_id) == item }
  }

  claim (result is none) == (@player(viewer, player_id) is none)

  // Each call comes with its own player's present details. A proof can't tell whose are on a page.
  claim if succeeds and result is some(page) {
    every item in page.items {
      any id: Text {
        @calls.row((item.service_id, id)) == item.call and @players.row(id) == item.player
      }
    }
  }

  _ = try @player(viewer, player_id)

  // A substitute's list has an index of its own, so that not even its cursor comes from a call that
  // they haven't accepted.
  rows = if viewer.standing is :substitute {
    @calls.all_by(it => it.accepted)
  } else {
    @calls.all_by(it => it.start)
  }

  rows.from((player_id, period.earliest_start()))
    .through((player_id, period.latest_start()))
    .page(cursor, limit, (key, made) => {
      if period.has(made.slot) { @engagement(viewer, key, made) } else { none }
    })
}

fn State.engagement(self, viewer: Viewer, key: (Text, Text), made: Call) -> Engagement? {
  (service_id, player_id) = key
  Engagement {
    service_id,
    service: try @service(viewer, service_id),
    call: made,
    player: try @player(viewer, player_id),
  }
}
