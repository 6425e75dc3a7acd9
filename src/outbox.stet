// What one connection has yet to send, and in which order.
//
// Replies go first, since they hold no readings. Events go in the order that they happened. Each of
// an interrogation's reports is read when the one before it is sent, and takes its place among the
// events there. So neither can hold the other back, and readings never go back in time.
import ./asdu { Reply, Request }
import ./frame { Payload }
import ./points { Kind }
import ./station { Snapshot }

// A peer that keeps asking and doesn't take the answers is closed when this many are waiting.
pub const max_replies = 10_000

// An interrogation reports the statuses and then the measurements.
pub data Report { request: Request, kind: Kind, snapshot: Snapshot }

pub type Item = reply(Payload) | report(Report) | event(number: Size)

pub type Outbox {
  replies: Deque<Payload> = Deque(),
  next_report: Report? = none,  // while an interrogation is under way
  pub readonly next_event: Size,
}
  claim if @next_report is some(report) { @next_event <= report.snapshot.event_count }
  claim every method except [next] { @next_event == old @next_event }

pub data TooManyReplies {}

TooManyReplies is Shown {
  fn text(self) -> LogLine { "it has left too many replies waiting" }
}

pub fn Outbox.new(first_event: Size) -> Outbox { Outbox { next_event: first_event } }

pub fn Outbox.is_full(self) -> Bool { @replies.size >= max_replies }

pub fn Outbox.reply(edit self, request: Request, reply: Reply) {
  @replies.push_back(request.reply(reply))
}

pub fn Outbox.interrogate(edit self, request: Request, latest: Snapshot) {
  require @next_event <= latest.event_count

  if @next_report is not none { return @reply(request, :refused) }
  @reply(request, :confirmed)
  @next_report = Report { request, kind: :status, snapshot: latest }
}

pub fn Outbox.cancel_interrogation(edit self, request: Request) {
  @reply(request, if @next_report is none { :not_canceled } else { :canceled })
  @next_report = none
}

// Takes the next thing to send. `latest` is the station as it is now.
pub fn Outbox.next(edit self, latest: Snapshot) -> Item? {
  require @next_event <= latest.event_count

  // No event is skipped, repeated or left waiting.
  claim match result {
    some(:event(number)) => number == old @next_event and @next_event == number + 1
    some(_) => @next_event == old @next_event
    none => old @next_event == @next_event == latest.event_count
  }

  // A report is no older than any event before it, and no newer than any event after it.
  claim if result is some(:report(report)) { report.snapshot.event_count == @next_event }

  // The events that are waiting when one report is sent go out before the next.
  claim if result is some(:report(_)) and @next_report is some(report) {
    report.snapshot.event_count == latest.event_count
  }

  if @replies.pop_front() is some(reply) { return :reply(reply) }

  if @next_report?.snapshot.event_count == @next_event and @next_report.take() is some(report) {
    match report.kind {
      :status => @next_report = Report {
        request: report.request,
        kind: :measurement,
        snapshot: latest,
      }
      :measurement => @reply(report.request, :finished)
    }

    return :report(report)
  }

  if @next_event == latest.event_count { return none }
  @next_event += 1
  :event(@next_event - 1)
}
