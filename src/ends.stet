// For proofs only: one node's end of its connection to a peer, how a step may change it, and what
// its packets vouch for. src/node.stet proves that it keeps to these.
import ./link { Payload }
import ./node { Body }
import ./rollback { Notice }

pub spec data End {
  generation: Int,
  said: List<Payload>,
  saved_said: Int,  // How many of those the node's committed checkpoint has.
  forgotten: Size,  // How many of them its log no longer has.
  // It has rolled back or must, and sends nothing new until the peer replies to its notice.
  is_frozen: Bool,
  peer_generation: Int,
  heard: List<Payload>,
  saved_heard: Size,
  latest_heard: Size,  // The same for its tentative checkpoint, if it has one.
  inbox: Map<Size, Payload>,
  held: Notice?,
}

pub spec fn End.is_well_formed(self) -> Bool {
  @saved_said <= @said.size and (not @is_frozen or @saved_said == @said.size)
}

// A message from this generation is the one that now has its number, or else it was undone and
// nothing has taken its place.
pub spec fn End.explains(self, generation: Int, number: Int, payload: Payload) -> Bool {
  0 <= number
    and generation <= @generation
    and if number < @said.size { @said[number] == payload } else { generation < @generation }
}

// Whether a packet tells the truth about the end that sends it.
pub spec fn End.vouches_for(self, body: Body) -> Bool {
  match body {
    :link(message) => match message.content {
      :data(number, payload) => @explains(message.sender_generation, number, payload)
      :ack(_, saved) => saved <= @saved_heard
    }
    :rollback(:notice(notice)) => notice.generation <= @generation
      and notice.sent == @saved_said
      and notice.received <= @saved_heard
    :rollback(:reply(generation, _)) => generation <= @peer_generation
    else => true
  }
}

pub spec fn End.holds(self, number: Int, payload: Payload) -> Bool {
  (0 <= number < @heard.size and @heard[number] == payload)
    or (Size.of(number) is some(key) and @inbox.get(key) == payload)
}

// Whether this is a notice that the end hasn't followed yet, and that undoes a message it has
// heard.
pub spec fn End.is_undone_by(self, news: Notice?) -> Bool {
  news is some(notice) and notice.generation > @peer_generation and notice.sent < @heard.size
}

// Below, `a` is an end before a step, `b` is the same end after it, and `body` is the packet from
// the peer that caused the step, if one did.

// It loses messages only by starting a generation, and is then frozen until that's replied to.
spec fn may_undo(a: End, b: End, body: Body?) -> Bool {
  is_answered = body is some(:rollback(:reply(generation, _))) and generation == b.generation
  b.generation >= a.generation
    and b.said.is_prefix_of(a.said)
    and (b.said.size == a.said.size or b.generation > a.generation)
    and (not a.is_frozen or b.saved_said == a.saved_said)
    and (b.is_frozen or is_answered or (not a.is_frozen and b.generation == a.generation))
}

pub spec fn notice_in(body: Body?) -> Notice? {
  if body is some(:rollback(:notice(notice))) { notice } else { none }
}

// The end has moved on to the notice's generation, and has kept no message that it calls undone.
spec fn End.has_followed(self, news: Notice?) -> Bool {
  news is some(notice)
    and notice.generation == @peer_generation
    and @heard.size <= max(notice.sent, @saved_heard)
    and @inbox.is_empty()
}

spec fn End.accepts(self, body: Body?, number: Int, payload: Payload) -> Bool {
  body is some(:link(message))
    and message.sender_generation == @peer_generation
    and message.content is :data(its_number, its_payload)
    and its_number == number
    and its_payload == payload
}

// It takes a message only from a packet of the peer's generation, which only a notice can change.
spec fn may_hear(a: End, b: End, body: Body?) -> Bool {
  (every number, payload in b.heard {
    a.holds(number, payload) or a.accepts(body, number, payload)
  })
    and (every number, payload in b.inbox {
      a.inbox.get(number) == payload or a.accepts(body, number, payload)
    })
    and a.heard.first_items(b.latest_heard).is_prefix_of(b.heard)
    and (b.held is none or b.held == a.held or b.held == notice_in(body))
    and b.peer_generation >= a.peer_generation
    and (b.peer_generation == a.peer_generation
      or b.has_followed(a.held)
      or b.has_followed(notice_in(body)))
}

// How many messages a notice that the end hasn't followed yet says that the peer has saved.
spec fn End.saved_by_notice(self, news: Notice?) -> Int {
  if news is some(notice) and notice.generation > @peer_generation { notice.received } else { 0 }
}

// The same for an acknowledgment from the peer's generation.
spec fn End.saved_by_ack(self, body: Body?) -> Int {
  if body is some(:link(message))
      and message.sender_generation == @peer_generation
      and message.content is :ack(_, saved) {
    saved
  } else {
    0
  }
}

// It forgets only what the peer says that it has saved, and never unsaves what it has heard.
spec fn may_forget(a: End, b: End, body: Body?) -> Bool {
  b.saved_heard >= a.saved_heard
    and (b.forgotten <= a.forgotten
      or b.forgotten <= a.saved_by_ack(body)
      or b.forgotten <= a.saved_by_notice(notice_in(body))
      or b.forgotten <= a.saved_by_notice(a.held))
}

// Any step but a send.
pub spec fn responds(a: End, b: End, body: Body?) -> Bool {
  may_undo(a, b, body) and may_hear(a, b, body) and may_forget(a, b, body)
}

pub spec fn sends(a: End, b: End, payload: Payload) -> Bool {
  not a.is_frozen and identical(b, End { ..a, said: a.said + [payload] })
}

pub spec fn moves(a: End, b: End, body: Body?) -> Bool {
  responds(a, b, body) or (b.said.last() is some(payload) and sends(a, b, payload))
}

// After a step, the node may go on to act on the notice that it held, and on what's in its inbox.
pub proof fn responses_add_up(a: End, b: End, c: End, body: Body?, later: Body?) {
  require responds(a, b, body) and responds(b, c, later)
  require c.saved_said == b.saved_said and c.saved_heard == b.saved_heard
  require c.latest_heard == b.latest_heard
  require later is none or (notice_in(later) is not none and notice_in(later) == a.held)
  claim responds(a, c, body)
}
