// What one connection has yet to send, and in which order.
import ./asdu { Reply, Request }
import ./frame { Payload }
import ./points { Kind }
import ./station { Snapshot }

// A peer that keeps asking and doesn't take the answers is closed when this many are waiting.
pub const max_replies = 10_000

// An interrogation reports the statuses and then the measurements. `snapshot` is for the next one.
data Interrogation { request: Request, kind: Kind, snapshot: Snapshot }

pub type Outbox { replies: Deque<Payload> = Deque(), interrogation: Interrogation? = none }

pub data TooManyReplies {}

TooManyReplies is Shown {
  fn text(self) -> LogLine { "it has left too many replies waiting" }
}

pub fn Outbox.new() -> Outbox { Outbox {} }

pub fn Outbox.is_full(self) -> Bool { @replies.size >= max_replies }

pub fn Outbox.reply(edit self, request: Request, reply: Reply) {
  @replies.push_back(request.reply(reply))
}

pub fn Outbox.interrogate(edit self, request: Request, snapshot: Snapshot) {
  if @interrogation is not none { return @reply(request, :refused) }
  @reply(request, :confirmed)
  @interrogation = Interrogation { request, kind: :status, snapshot }
}

pub fn Outbox.cancel_interrogation(edit self, request: Request) {
  @reply(request, if @interrogation is none { :not_canceled } else { :canceled })
  @interrogation = none
}

// Takes the next message to send. `latest` is the station as it is now.
pub fn Outbox.next(edit self, latest: Snapshot) -> Payload? {
  if @replies.pop_front() is some(reply) { return reply }

  Interrogation { request, kind, snapshot } = try @interrogation.take()
  match kind {
    :status => @interrogation = Interrogation { request, kind: :measurement, snapshot: latest }
    :measurement => @reply(request, :finished)
  }

  request.report(kind, snapshot.readings)
}
