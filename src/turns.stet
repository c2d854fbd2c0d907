// Decides whose turn at the meter is next. A request that's urgent, or that suits the meter's
// present settings, may overtake earlier ones, but only as often as the limit allows.
import ./protocol { Settings }

pub type ScriptId = distinct Int

// A request is for one reading, or for a whole sequence that begins with these settings.
pub data Request {
  script: ScriptId,
  settings: Settings,
  is_sequence: Bool = false,
  is_urgent: Bool = false,
}

// Tickets are numbered in the order that the requests came.
pub data Waiting { request: Request, ticket: Size, times_overtaken: Size }

pub type Turns {
  pub readonly max_overtakes: Size,
  pub readonly waiting: List<Waiting> = [],
  next_ticket: Size = 0,
  served_tickets: ProofOnly<List<Size>> = proof_only([]),
}
  // No request has been overtaken too often. This counts the later tickets that were really served,
  // and doesn't trust `times_overtaken`.
  claim every each in @waiting {
    @served_tickets.count(served => served > each.ticket) <= @max_overtakes
  }

  // An urgent request is never overtaken at all.
  claim every each in @waiting {
    if each.request.is_urgent { each.times_overtaken == 0 }
  }

  claim every each in @waiting {
    each.times_overtaken == @served_tickets.count(served => served > each.ticket)
  }
  claim every later in 0..@waiting.size {
    every earlier in 0..later { @waiting[earlier].ticket < @waiting[later].ticket }
  }
  claim every later in 0..@waiting.size {
    every earlier in 0..later {
      @waiting[earlier].times_overtaken >= @waiting[later].times_overtaken
    }
  }
  claim every each in @waiting { each.ticket < @next_ticket }
  claim every served in @served_tickets { served < @next_ticket }

pub fn Turns.new(max_overtakes: Size) -> Turns { Turns { max_overtakes } }

// The request has joined the back of the queue, and no other has moved.
pub spec fn was_added(request: Request, before: Turns, after: Turns) -> Bool {
  after.waiting
      == before.waiting + [Waiting { request, ticket: before.next_ticket, times_overtaken: 0 }]
    and after.served_tickets == before.served_tickets
}

// Just that request has left the queue, and its ticket counts as served.
pub spec fn was_served(request: Request, before: Turns, after: Turns) -> Bool {
  any at in 0..before.waiting.size {
    before.waiting[at].request == request
      and after.served_tickets == before.served_tickets + [before.waiting[at].ticket]
      and after.waiting.size == before.waiting.size - 1
      and every i in 0..after.waiting.size {
        after.waiting[i].request == before.waiting[if i < at { i } else { i + 1 }].request
          and after.waiting[i].ticket == before.waiting[if i < at { i } else { i + 1 }].ticket
      }
  }
}

// Just that script's request has left the queue. Nothing was served, and the others have kept their
// order and their counts.
pub spec fn was_withdrawn(script: ScriptId, before: Turns, after: Turns) -> Bool {
  after.served_tickets == before.served_tickets and any at in 0..before.waiting.size {
    before.waiting[at].request.script == script
      and after.waiting == before.waiting[..at] + before.waiting[at + 1..]
  }
}

pub fn Turns.has(self, script: ScriptId) -> Bool {
  @waiting.any(each => each.request.script == script)
}

pub spec fn Turns.has_urgent(self) -> Bool {
  any each in @waiting { each.request.is_urgent }
}

// The scripts that are waiting, oldest first.
pub fn Turns.scripts(self) -> List<ScriptId> { @waiting.map(each => each.request.script) }

// A request for these settings is waiting, and all that are ahead of it may still be overtaken.
pub spec fn Turns.may_serve(self, settings: Settings) -> Bool {
  any at in 0..@waiting.size {
    @waiting[at].request.settings == settings
      and every ahead in 0..at { @waiting[ahead].times_overtaken < @max_overtakes }
  }
}

// The request at this position is urgent, and all that are ahead of it are ordinary ones that may
// still be overtaken.
spec fn Turns.may_hurry(self, at: Int) -> Bool {
  0 <= at < @waiting.size and @waiting[at].request.is_urgent and every ahead in 0..at {
    not @waiting[ahead].request.is_urgent and @waiting[ahead].times_overtaken < @max_overtakes
  }
}

pub fn Turns.add(edit self, request: Request) {
  claim was_added(request, old self, self) and @max_overtakes == old @max_overtakes

  @waiting.push(Waiting { request, ticket: @next_ticket, times_overtaken: 0 })
  @next_ticket += 1
}

// Removes and returns a script's request, which then gets no turn.
pub fn Turns.withdraw(edit self, script: ScriptId) -> Request {
  require @has(script)
  claim was_withdrawn(script, old self, self) and @max_overtakes == old @max_overtakes

  position = @waiting.find_where(each => each.request.script == script) else panic("it's waiting")
  @waiting.remove(position).request
}

// Of the requests that may go now, removes and returns the oldest urgent one, or else the one that
// needs the least switching. The oldest wins a tie. `current` is none if the meter's settings
// aren't known.
pub fn Turns.take_next(edit self, current: Settings?) -> Request? {
  claim (result is none) == (old @waiting).is_empty()
  claim @max_overtakes == old @max_overtakes
  claim if result is some(request) { was_served(request, old self, self) }

  // The oldest urgent request goes first if the limit lets it, whatever the settings.
  claim every at in 0..(old @waiting).size {
    if (old self).may_hurry(at) { result == (old @waiting)[at].request }
  }

  // An ordinary request only goes before an urgent one if it's the oldest, and has reached the
  // limit.
  claim if (old self).has_urgent() and result is some(request) and not request.is_urgent {
    (old @waiting)[0].request == request and (old @waiting)[0].times_overtaken == @max_overtakes
  }

  // Only for an urgent request is the meter switched while one that needs no switch may go.
  claim if current is some(settings) and (old self).may_serve(settings) {
    result is some(request) and (request.settings == settings or request.is_urgent)
  }

  position = try @choose(current)
  chosen = @waiting.remove(position)
  for i in 0..position { @waiting[i].times_overtaken += 1 }
  @served_tickets = proof_only(@served_tickets + [chosen.ticket])
  chosen.request
}

// Whether the next turn needs the meter to be switched, though a request for its current settings
// could still go first if one came now. No switch is worth keeping an urgent request waiting.
pub fn Turns.could_save_switch(self, current: Settings) -> Bool {
  not @waiting.is_empty() and @waiting.all(each => {
    not each.request.is_urgent
      and each.request.settings != current
      and each.times_overtaken < @max_overtakes
  })
}

fn Turns.choose(self, current: Settings?) -> Size? {
  // Nothing behind a request that has reached the limit may go before it.
  blocker = @waiting.find_where(each => each.times_overtaken >= @max_overtakes)
  end = if blocker is some(at) { at + 1 } else { @waiting.size }
  candidates = @waiting[..end]
  candidates.find_where(each => each.request.is_urgent)
    else candidates.find_min_by(each => switches_needed(current, each.request.settings))
}

// A change of mode takes a change of range too.
fn switches_needed(current: Settings?, wanted: Settings) -> Int {
  if current == wanted { 0 } else if current?.mode == wanted.mode { 1 } else { 2 }
}
