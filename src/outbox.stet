// What one connection has yet to send, and in which order.
//
// Replies go first, but only two in a row while an event or a report is waiting. Events go in the
// order that they happened. An interrogation's first report is read when its confirmation is sent,
// and its second when the first is sent. Each takes its place among the events there, and behind
// any report that was read earlier.
//
// A point's value is the only reply that holds a reading. It's read when its turn comes, and then
// stands aside until the events from before then have gone. So nothing can hold the rest back, and
// readings never go back in time.
import ./asdu { Reply, Request }
import ./frame { Payload }
import ./points { Point, Reading }
import ./station { Snapshot }

// A peer that keeps asking and doesn't take the answers is closed when this many are waiting.
pub const max_replies = 10_000

const max_replies_ahead = 2

// A general interrogation reports the statuses and then the measurements. A read of the totals
// reports the totals.
pub type Topic = statuses | measurements | totals

pub data Report { request: Request, topic: Topic, snapshot: Snapshot }

type Interrogation =
  | idle
  | accepted(request: Request, confirmation_at: Size)
  | reporting(next: Report)

// Its turn comes once `turn` of the other replies have been sent.
data PointRead { request: Request, point: Point, turn: Int }

// A point's value as it stood after the first `event_count` events.
data Sample { value: Int, event_count: Size }

pub type Item = reply(Payload) | value(Request, Reading) | report(Report) | event(number: Size)

pub type Outbox {
  replies: Deque<Payload> = Deque(),
  replies_sent: Int = 0,  // how many have left `replies`
  point_reads: Deque<PointRead> = Deque(),
  sample: Sample? = none,   // for the oldest point read, once its turn has come
  replies_ahead: Size = 0,  // how many in a row have been sent while an event or a report waited
  general: Interrogation = :idle,
  counters: Interrogation = :idle,
  are_totals_first: Bool = false,  // which was read first, while both have a report waiting
  pub readonly next_event: Size,
}
  claim every report in @waiting_reports() { @next_event <= report.snapshot.event_count }
  claim if @waiting_reports() is [first, second] {
    first.snapshot.event_count <= second.snapshot.event_count
  }
  claim if @general is :reporting(report) { report.topic is not :totals }
  claim if @counters is :reporting(report) { report.topic is :totals }
  claim if @general is :accepted(request, at) { @replies.get(at) == request.reply(:confirmed) }
  claim if @counters is :accepted(request, at) { @replies.get(at) == request.reply(:confirmed) }
  claim @replies_ahead <= 2
  claim every method except [next] {
    @next_event == old @next_event and @replies_ahead == old @replies_ahead
  }

  // A point read waits only for replies and events that are still to go, and nothing puts it off.
  claim every asked in @point_reads { asked.turn <= @replies_sent + @replies.size }
  claim if @sample is some(sample) { @has_point_read_due() and @next_event <= sample.event_count }
  claim if @sample?.event_count == @next_event { @replies_ahead == 0 }
  claim every method except [next, next_value, next_reply] {
    @replies_sent == old @replies_sent and @sample == old @sample
  }
  claim every method except [read_point, next, next_value] { @point_reads == old @point_reads }

pub spec fn Outbox.has_point_read(self) -> Bool { not @point_reads.is_empty() }

spec fn Outbox.has_point_read_due(self) -> Bool {
  @point_reads.first() is some(oldest) and oldest.turn <= @replies_sent
}

// The reports that have been read and not yet sent, in the order that they'll go.
spec fn Outbox.waiting_reports(self) -> [Report] {
  match (@general, @counters) {
    (:reporting(readings), :reporting(totals)) => if @are_totals_first {
      [totals, readings]
    } else {
      [readings, totals]
    }
    (:reporting(report), _) | (_, :reporting(report)) => [report]
    else => []
  }
}

pub data TooManyReplies {}

TooManyReplies is Shown {
  fn text(self) -> LogLine { "it has left too many replies waiting" }
}

pub fn Outbox.new(first_event: Size) -> Outbox { Outbox { next_event: first_event } }

pub fn Outbox.is_full(self) -> Bool { @replies.size + @point_reads.size >= max_replies }

pub fn Outbox.reply(edit self, request: Request, reply: Reply) {
  @replies.push_back(request.reply(reply))
}

pub fn Outbox.interrogate(edit self, request: Request) {
  claim if old @general is :idle { @general == :accepted(request, old @replies.size) }

  if @general is not :idle { return @reply(request, :refused) }
  @reply(request, :confirmed)
  @general = :accepted(request, @replies.size - 1)
}

pub fn Outbox.read_totals(edit self, request: Request) {
  claim if old @counters is :idle { @counters == :accepted(request, old @replies.size) }

  if @counters is not :idle { return @reply(request, :refused) }
  @reply(request, :confirmed)
  @counters = :accepted(request, @replies.size - 1)
}

pub fn Outbox.read_point(edit self, request: Request, point: Point) {
  claim @point_reads.items()
    == (old @point_reads).items()
      + [PointRead { request, point, turn: @replies_sent + @replies.size }]

  @point_reads.push_back(PointRead { request, point, turn: @replies_sent + @replies.size })
}

pub fn Outbox.cancel_interrogation(edit self, request: Request) {
  @reply(request, if @general is :idle { :not_canceled } else { :canceled })
  @general = :idle
}

// Takes the next thing to send. `latest` is the station as it is now.
pub fn Outbox.next(edit self, latest: Snapshot) -> Item? {
  require not @is_ahead_of(latest)

  // No event is skipped, repeated or left waiting.
  claim match result {
    some(:event(number)) => number == old @next_event and @next_event == number + 1
    some(_) => @next_event == old @next_event
    none => old @next_event == @next_event == latest.event_count
  }

  // A report is no older than any event before it, and no newer than any event after it.
  claim if result is some(:report(report)) { report.snapshot.event_count == @next_event }

  // The events that are waiting when one report is sent go out before the next.
  claim if result is some(:report(sent)) and sent.topic is :statuses {
    @general == :reporting(Report { request: sent.request, topic: :measurements, snapshot: latest })
  }

  // Reports go in the order that they were read.
  spec waiting = (old self).waiting_reports()
  claim match result {
    some(:report(report)) =>
      waiting.first() == report and waiting[1..].is_prefix_of(@waiting_reports())
    else => waiting.is_prefix_of(@waiting_reports())
  }

  // Replies go first, in their order, unless two in a row have gone ahead of what's waiting.
  spec is_reply = result is some(:reply(_))
  spec is_value = result is some(:value(_, _))
  spec was_waiting = old @next_event < latest.event_count or not waiting.is_empty()
  spec may_reply = not (was_waiting and old @replies_ahead == 2)
  claim @replies_ahead
    == if (is_reply or is_value) and was_waiting { old @replies_ahead + 1 } else { 0 }
  claim is_reply == (old @replies.size > 0 and may_reply and not is_value)
  claim if result is some(:reply(reply)) { (old @replies).items() == [reply] + @replies.items() }
  claim @replies_sent == old @replies_sent + if is_reply { 1 } else { 0 }

  // A point is read once, when its turn among the replies comes. Its value goes exactly there among
  // the events, so it's no older than any before it, and no newer than any after it.
  spec is_due = may_reply and (old self).has_point_read_due()
  claim if is_due and (old @point_reads).first() is some(oldest) {
    sample = old @sample
      else Sample { value: latest.value(oldest.point), event_count: latest.event_count }
    if sample.event_count == old @next_event {
      result == :value(oldest.request, Reading { point: oldest.point, value: sample.value })
        and @sample is none
    } else {
      not is_value and @sample == sample
    }
  } else {
    not is_value and @sample == old @sample
  }

  // A point read waits until it's answered, and no longer.
  claim @point_reads.items() == (old @point_reads).items()[if is_value { 1 } else { 0 }..]

  // No report or point read is left waiting either.
  claim if not waiting.is_empty() or (old self).has_point_read() { result is not none }

  // The statuses and the totals are read just as their confirmations are sent, so no report goes
  // before its own.
  claim is_read_when_confirmed(old @general, @general, is_reply, :statuses, latest)
  claim is_read_when_confirmed(old @counters, @counters, is_reply, :totals, latest)

  is_waiting = @next_event < latest.event_count or @first_report() is not none
  must_yield = is_waiting and @replies_ahead == max_replies_ahead
  if not must_yield and (@next_value(latest) else @next_reply(latest)) is some(reply) {
    @replies_ahead = if is_waiting { @replies_ahead + 1 } else { 0 }
    return reply
  }

  @replies_ahead = 0
  if @next_report(latest) is some(report) { return :report(report) }
  if @next_event == latest.event_count { return none }
  @next_event += 1
  :event(@next_event - 1)
}

spec fn is_read_when_confirmed(
  before: Interrogation,
  after: Interrogation,
  is_reply: Bool,
  topic: Topic,
  latest: Snapshot,
) -> Bool {
  match before {
    :idle => after is :idle
    :accepted(request, at) => if is_reply and at == 0 {
      after == :reporting(Report { request, topic, snapshot: latest })
    } else {
      after is :accepted(_, left) and left == if is_reply { at - 1 } else { at }
    }
    :reporting(_) => after is not :accepted(_, _)
  }
}

// This is never so, since the station's count of events doesn't go back.
fn Outbox.is_ahead_of(self, latest: Snapshot) -> Bool {
  @next_event > latest.event_count
    or @general.is_ahead_of(latest)
    or @counters.is_ahead_of(latest)
    or (@sample is some(sample) and sample.event_count > latest.event_count)
}

fn Interrogation.is_ahead_of(self, latest: Snapshot) -> Bool {
  self is :reporting(report) and report.snapshot.event_count > latest.event_count
}

// Answers the oldest point read, once its turn has come and the events from before then have gone.
fn Outbox.next_value(edit self, latest: Snapshot) -> Item? {
  proved require not @is_ahead_of(latest)

  oldest = try @point_reads.first()
  if oldest.turn > @replies_sent { return none }

  sample = @sample
    else Sample { value: latest.value(oldest.point), event_count: latest.event_count }
  if sample.event_count != @next_event {
    @sample = sample
    return none
  }

  @sample = none
  answered = @point_reads.remove(0)
  :value(answered.request, Reading { point: answered.point, value: sample.value })
}

// Takes the oldest reply, and reads a report if it confirms an interrogation that's under way.
fn Outbox.next_reply(edit self, latest: Snapshot) -> Item? {
  proved require not @is_ahead_of(latest)

  if @general.count_reply(:statuses, latest) { @are_totals_first = true }
  if @counters.count_reply(:totals, latest) { @are_totals_first = false }
  reply = try @replies.pop_front()
  @replies_sent += 1
  :reply(reply)
}

// Notes that a reply is being sent. If that's the confirmation, it reads `topic` and returns true.
fn Interrogation.count_reply(edit self, topic: Topic, latest: Snapshot) -> Bool {
  :accepted(request, at) = self else return false
  is_confirmation = at == 0
  self = if is_confirmation {
    :reporting(Report { request, topic, snapshot: latest })
  } else {
    :accepted(request, at - 1)
  }

  is_confirmation
}

fn Outbox.first_report(self) -> read Report? {
  if @counters is :reporting(totals) and (@are_totals_first or @general is not :reporting(_)) {
    return totals
  }

  if @general is :reporting(readings) { readings } else { none }
}

// Takes the report that was read first, once the events from before then have been sent.
fn Outbox.next_report(edit self, latest: Snapshot) -> Report? {
  proved require not @is_ahead_of(latest)

  waiting = try @first_report()
  if waiting.snapshot.event_count != @next_event { return none }

  report = copy waiting
  match report.topic {
    :statuses => {
      @general = :reporting(Report { ..report, topic: :measurements, snapshot: latest })
      @are_totals_first = true
      return report
    }
    :measurements => @general = :idle
    :totals => @counters = :idle
  }

  @reply(report.request, :finished)
  report
}
