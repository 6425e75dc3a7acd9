// What one connection has yet to send, and in which order.
//
// Replies go first, since they hold no readings, but only two in a row while an event or a report
// is waiting. Events go in the order that they happened. An interrogation's first report is read
// when its confirmation is sent, and its second when the first is sent. Each takes its place among
// the events there. So nothing can hold the rest back, and readings never go back in time.
import ./asdu { Reply, Request }
import ./frame { Payload }
import ./points { Kind }
import ./station { Snapshot }

// A peer that keeps asking and doesn't take the answers is closed when this many are waiting.
pub const max_replies = 10_000

const max_replies_ahead = 2

// An interrogation reports the statuses and then the measurements.
pub data Report { request: Request, kind: Kind, snapshot: Snapshot }

type Interrogation =
  | idle
  | accepted(request: Request, confirmation_at: Size)
  | reporting(next: Report)

pub type Item = reply(Payload) | report(Report) | event(number: Size)

pub type Outbox {
  replies: Deque<Payload> = Deque(),
  replies_ahead: Size = 0,  // how many in a row have been sent while an event or a report waited
  interrogation: Interrogation = :idle,
  pub readonly next_event: Size,
}
  claim if @interrogation is :reporting(report) { @next_event <= report.snapshot.event_count }
  claim if @interrogation is :accepted(request, at) {
    @replies.get(at) == request.reply(:confirmed)
  }
  claim @replies_ahead <= 2
  claim every method except [next] {
    @next_event == old @next_event and @replies_ahead == old @replies_ahead
  }

pub data TooManyReplies {}

TooManyReplies is Shown {
  fn text(self) -> LogLine { "it has left too many replies waiting" }
}

pub fn Outbox.new(first_event: Size) -> Outbox { Outbox { next_event: first_event } }

pub fn Outbox.is_full(self) -> Bool { @replies.size >= max_replies }

pub fn Outbox.reply(edit self, request: Request, reply: Reply) {
  @replies.push_back(request.reply(reply))
}

pub fn Outbox.interrogate(edit self, request: Request) {
  claim if old @interrogation is :idle { @interrogation == :accepted(request, old @replies.size) }

  if @interrogation is not :idle { return @reply(request, :refused) }
  @reply(request, :confirmed)
  @interrogation = :accepted(request, @replies.size - 1)
}

pub fn Outbox.cancel_interrogation(edit self, request: Request) {
  @reply(request, if @interrogation is :idle { :not_canceled } else { :canceled })
  @interrogation = :idle
}

// Takes the next thing to send. `latest` is the station as it is now.
pub fn Outbox.next(edit self, latest: Snapshot) -> Item? {
  require @next_event <= latest.event_count

  // No event is skipped, repeated or left waiting.
  claim match result {
    some(:event(number)) => number == old @next_event and @next_event == number + 1
    some(_) => @next_event == old @next_event
    none => old @next_event == @next_event == latest.event_count
  }

  // A report is no older than any event before it, and no newer than any event after it.
  claim if result is some(:report(report)) { report.snapshot.event_count == @next_event }

  // The events that are waiting when one report is sent go out before the next.
  claim if result is some(:report(_)) and @interrogation is :reporting(report) {
    report.snapshot.event_count == latest.event_count
  }

  // Replies go first, in their order, unless two in a row have gone ahead of what's waiting.
  spec is_reply = result is some(:reply(_))
  spec was_waiting = old @next_event < latest.event_count or old @interrogation is :reporting(_)
  claim @replies_ahead == if is_reply and was_waiting { old @replies_ahead + 1 } else { 0 }
  claim is_reply == (old @replies.size > 0 and not (was_waiting and old @replies_ahead == 2))
  claim if result is some(:reply(reply)) { (old @replies).items() == [reply] + @replies.items() }

  // No report is left waiting either, given that the station's count of events never goes back.
  claim if old @interrogation is :reporting(report) {
    if report.snapshot.event_count <= latest.event_count { result is not none }
  }

  // The statuses are read just as the confirmation is sent, so no report goes before it.
  claim if result is some(:report(report)) { old @interrogation == :reporting(report) }
  claim if old @interrogation is :accepted(request, at) {
    if is_reply and at == 0 {
      @interrogation == :reporting(Report { request, kind: :status, snapshot: latest })
    } else {
      @interrogation is :accepted(_, left) and left == if is_reply { at - 1 } else { at }
    }
  }

  is_waiting = @next_event < latest.event_count or @interrogation is :reporting(_)
  must_yield = is_waiting and @replies_ahead == max_replies_ahead
  if not must_yield and @next_reply(latest) is some(reply) {
    @replies_ahead = if is_waiting { @replies_ahead + 1 } else { 0 }
    return :reply(reply)
  }

  @replies_ahead = 0
  if @next_report(latest) is some(report) { return :report(report) }
  if @next_event == latest.event_count { return none }
  @next_event += 1
  :event(@next_event - 1)
}

// Takes the oldest reply, and reads the statuses if it confirms the interrogation that's under way.
fn Outbox.next_reply(edit self, latest: Snapshot) -> Payload? {
  require @next_event <= latest.event_count

  if @interrogation is :accepted(request, at) {
    @interrogation = if at == 0 {
      :reporting(Report { request, kind: :status, snapshot: latest })
    } else {
      :accepted(request, at - 1)
    }
  }

  @replies.pop_front()
}

// Takes the waiting report, once the events from before it was read have been sent.
fn Outbox.next_report(edit self, latest: Snapshot) -> Report? {
  require @next_event <= latest.event_count

  :reporting(waiting) = @interrogation else return none
  if waiting.snapshot.event_count != @next_event { return none }

  report = copy waiting
  match report.kind {
    :status =>
      @interrogation = :reporting(Report { ..report, kind: :measurement, snapshot: latest })
    :measurement => {
      @interrogation = :idle
      @reply(report.request, :finished)
    }
  }

  report
}
