// What one connection has yet to send, and in which order.
//
// Replies go first, but only two in a row while an event or a report is waiting. Events go in the
// order that they happened. An interrogation's first report is read when its confirmation is sent,
// and its second when the first is sent. Each takes its place among the events there, and behind
// any report that was read earlier.
//
// A point's value is the only reply that holds a reading. It's read when its turn comes, and then
// stands aside until the events from before then have gone. So nothing can hold the rest back, and
// readings never go back in time.
import ./asdu { Reply, Request }
import ./frame { Payload }
import ./points { Point, Reading }
import ./station { Snapshot }

// A peer that keeps asking and doesn't take the answers is closed when this many are waiting.
pub const max_replies = 10_000

const max_replies_ahead = 2

// A general interrogation reports the statuses and then the measurements. A counter interrogation
// reports the totals.
pub type InterrogationKind = general | counter

pub table Topic | kind: InterrogationKind {
  statuses      | :general
  measurements  | :general
  totals        | :counter
}

pub data Report { request: Request, topic: Topic, snapshot: Snapshot }

// A place among the replies. It comes when `replies_sent` reaches this number.
type Turn = Int

// One that has been accepted. In its turn, its confirmation is sent and `topic` is read.
data Interrogation { request: Request, topic: Topic, turn: Turn }

// In its turn, `point` is read.
data PointRead { request: Request, point: Point, turn: Turn }

// A point's value as it stood after the first `event_count` events.
data Sample { value: Int, event_count: Size }

pub type Item = reply(Payload) | value(Request, Reading) | report(Report) | event(number: Size)

pub type Outbox {
  replies: Deque<Payload> = Deque(),
  replies_sent: Turn = 0,   // how many have left `replies`
  replies_ahead: Size = 0,  // how many in a row have been sent while an event or a report waited
  point_reads: Deque<PointRead> = Deque(),
  sample: Sample? = none,  // for the oldest point read, once its turn has come
  unconfirmed: List<Interrogation> = [],
  reports: List<Report> = [],  // those that have been read and not yet sent, oldest first
  pub readonly next_event: Size,
}
  // Only one interrogation of each kind is under way, and its turn is that of its confirmation.
  claim @count_under_way(:general) <= 1 and @count_under_way(:counter) <= 1
  claim every asked in @unconfirmed {
    @replies_sent <= asked.turn < @replies_sent + @replies.size
      and @replies[asked.turn - @replies_sent] == asked.request.reply(:confirmed)
  }
  claim every i, later in @unconfirmed {
    every earlier in @unconfirmed[..i] { earlier.turn < later.turn }
  }

  // No report is older than an event that has been sent, or than a report ahead of it.
  claim every report in @reports { @next_event <= report.snapshot.event_count }
  claim every i, later in @reports {
    every earlier in @reports[..i] { earlier.snapshot.event_count <= later.snapshot.event_count }
  }

  claim @replies_ahead <= 2
  claim every method except [next] {
    @next_event == old @next_event and @replies_ahead == old @replies_ahead
  }

  // A point read waits only for replies and events that are still to go, and nothing puts it off.
  claim every asked in @point_reads { asked.turn <= @replies_sent + @replies.size }
  claim if @sample is some(sample) { @has_point_read_due() and @next_event <= sample.event_count }
  claim if @sample?.event_count == @next_event { @replies_ahead == 0 }
  claim every method except [next, next_value, next_reply] {
    @replies_sent == old @replies_sent and @sample == old @sample
  }
  claim every method except [read_point, next, next_value] { @point_reads == old @point_reads }

pub spec fn Outbox.has_point_read(self) -> Bool { not @point_reads.is_empty() }

spec fn Outbox.has_point_read_due(self) -> Bool {
  @point_reads.first() is some(oldest) and oldest.turn <= @replies_sent
}

spec fn Outbox.count_under_way(self, kind: InterrogationKind) -> Int {
  @unconfirmed.count(asked => asked.topic.kind == kind)
    + @reports.count(report => report.topic.kind == kind)
}

pub data TooManyReplies {}

TooManyReplies is Shown {
  fn text(self) -> LogLine { "it has left too many replies waiting" }
}

pub fn Outbox.new(first_event: Size) -> Outbox { Outbox { next_event: first_event } }

pub fn Outbox.is_full(self) -> Bool { @replies.size + @point_reads.size >= max_replies }

pub fn Outbox.reply(edit self, request: Request, reply: Reply) {
  @replies.push_back(request.reply(reply))
}

fn Outbox.next_turn(self) -> Turn { @replies_sent + @replies.size }

fn Outbox.is_under_way(self, kind: InterrogationKind) -> Bool {
  @unconfirmed.any(asked => asked.topic.kind == kind)
    or @reports.any(report => report.topic.kind == kind)
}

pub fn Outbox.interrogate(edit self, request: Request) {
  claim if (old self).count_under_way(:general) == 0 { @has_accepted(old self, request, :statuses) }

  @accept(request, :statuses)
}

pub fn Outbox.read_totals(edit self, request: Request) {
  claim if (old self).count_under_way(:counter) == 0 { @has_accepted(old self, request, :totals) }

  @accept(request, :totals)
}

spec fn Outbox.has_accepted(self, before: Outbox, request: Request, topic: Topic) -> Bool {
  @unconfirmed.last() is some(newest)
    and newest.request == request
    and newest.topic == topic
    and newest.turn == before.replies_sent + before.replies.size
}

// Accepts an interrogation whose first report is of `topic`, unless one of its kind is under way.
fn Outbox.accept(edit self, request: Request, topic: Topic) {
  if @is_under_way(topic.kind) { return @reply(request, :refused) }
  turn = @next_turn()
  @reply(request, :confirmed)
  @unconfirmed.push(Interrogation { request, topic, turn })
}

// Only a general interrogation can be canceled.
pub fn Outbox.cancel_interrogation(edit self, request: Request) {
  @reply(request, if @is_under_way(:general) { :canceled } else { :not_canceled })
  @unconfirmed.retain(asked => asked.topic.kind is not :general)
  @reports.retain(report => report.topic.kind is not :general)
}

pub fn Outbox.read_point(edit self, request: Request, point: Point) {
  claim @point_reads.items()
    == (old @point_reads).items()
      + [PointRead { request, point, turn: @replies_sent + @replies.size }]

  @point_reads.push_back(PointRead { request, point, turn: @next_turn() })
}

// Takes the next thing to send. `latest` is the station as it is now.
pub fn Outbox.next(edit self, latest: Snapshot) -> Item? {
  require not @is_ahead_of(latest)

  // No event is skipped, repeated or left waiting.
  claim match result {
    some(:event(number)) => number == old @next_event and @next_event == number + 1
    some(_) => @next_event == old @next_event
    none => old @next_event == @next_event == latest.event_count
  }

  // A report is no older than any event before it, and no newer than any event after it.
  claim if result is some(:report(report)) { report.snapshot.event_count == @next_event }

  // The statuses or the totals are read just as their confirmation is sent, so no report goes
  // before its own. The measurements are read as the statuses are sent, so the events that are
  // waiting then go between the two. Reports go in the order that they were read.
  spec is_reply = result is some(:reply(_))
  spec waiting = old @reports
  claim if is_reply
      and (old @unconfirmed).first() is some(asked)
      and asked.turn == old @replies_sent {
    @unconfirmed == (old @unconfirmed)[1..]
      and @reports
        == waiting + [Report { request: asked.request, topic: asked.topic, snapshot: latest }]
  } else {
    @unconfirmed == old @unconfirmed and (result is some(:report(_)) or @reports == waiting)
  }

  claim if result is some(:report(sent)) {
    waiting.first() == sent
      and if sent.topic is :statuses {
        @reports
          == waiting[1..]
            + [Report { request: sent.request, topic: :measurements, snapshot: latest }]
      } else {
        @reports == waiting[1..]
      }
  }

  // Replies go first, in their order, unless two in a row have gone ahead of what's waiting.
  spec is_value = result is some(:value(_, _))
  spec was_waiting = old @next_event < latest.event_count or not waiting.is_empty()
  spec may_reply = not (was_waiting and old @replies_ahead == 2)
  claim @replies_ahead
    == if (is_reply or is_value) and was_waiting { old @replies_ahead + 1 } else { 0 }
  claim is_reply == (old @replies.size > 0 and may_reply and not is_value)
  claim if result is some(:reply(reply)) { (old @replies).items() == [reply] + @replies.items() }
  claim @replies_sent == old @replies_sent + if is_reply { 1 } else { 0 }

  // A point is read once, when its turn among the replies comes. Its value goes exactly there among
  // the events, so it's no older than any before it, and no newer than any after it.
  spec is_due = may_reply and (old self).has_point_read_due()
  claim if is_due and (old @point_reads).first() is some(oldest) {
    sample = old @sample
      else Sample { value: latest.value(oldest.point), event_count: latest.event_count }
    if sample.event_count == old @next_event {
      result == :value(oldest.request, Reading { point: oldest.point, value: sample.value })
        and @sample is none
    } else {
      not is_value and @sample == sample
    }
  } else {
    not is_value and @sample == old @sample
  }

  // A point read waits until it's answered, and no longer.
  claim @point_reads.items() == (old @point_reads).items()[if is_value { 1 } else { 0 }..]

  // No report or point read is left waiting either.
  claim if not waiting.is_empty() or (old self).has_point_read() { result is not none }

  is_waiting = @next_event < latest.event_count or not @reports.is_empty()
  must_yield = is_waiting and @replies_ahead == max_replies_ahead
  if not must_yield and (@next_value(latest) else @next_reply(latest)) is some(reply) {
    @replies_ahead = if is_waiting { @replies_ahead + 1 } else { 0 }
    return reply
  }

  @replies_ahead = 0
  if @next_report(latest) is some(report) { return :report(report) }
  if @next_event == latest.event_count { return none }
  @next_event += 1
  :event(@next_event - 1)
}

// This is never so, since the station's count of events doesn't go back.
fn Outbox.is_ahead_of(self, latest: Snapshot) -> Bool {
  @next_event > latest.event_count
    or @reports.any(report => report.snapshot.event_count > latest.event_count)
    or (@sample is some(sample) and sample.event_count > latest.event_count)
}

// Answers the oldest point read, once its turn has come and the events from before then have gone.
fn Outbox.next_value(edit self, latest: Snapshot) -> Item? {
  proved require not @is_ahead_of(latest)

  oldest = try @point_reads.first()
  if oldest.turn > @replies_sent { return none }

  sample = @sample
    else Sample { value: latest.value(oldest.point), event_count: latest.event_count }
  if sample.event_count != @next_event {
    @sample = sample
    return none
  }

  @sample = none
  answered = @point_reads.remove(0)
  :value(answered.request, Reading { point: answered.point, value: sample.value })
}

// Takes the oldest reply, and reads a report if it confirms an interrogation that's under way.
fn Outbox.next_reply(edit self, latest: Snapshot) -> Item? {
  proved require not @is_ahead_of(latest)

  if @unconfirmed.first()?.turn == @replies_sent {
    Interrogation { request, topic, .. } = @unconfirmed.remove(0)
    @reports.push(Report { request, topic, snapshot: latest })
  }

  reply = try @replies.pop_front()
  @replies_sent += 1
  :reply(reply)
}

// Takes the report that was read first, once the events from before then have been sent.
fn Outbox.next_report(edit self, latest: Snapshot) -> Report? {
  proved require not @is_ahead_of(latest)

  oldest = try @reports.first()
  if oldest.snapshot.event_count != @next_event { return none }

  report = @reports.remove(0)
  match report.topic {
    :statuses =>
      @reports.push(Report { request: report.request, topic: :measurements, snapshot: latest })
    :measurements | :totals => @reply(report.request, :finished)
  }

  report
}
