// The station's events, numbered from 0 in the order that they happened. Each connection keeps its
// own place among them.
must not panic

import ./meter { Count }
import ./points { Reading }

// How many events can ever be numbered, which is the largest Size.
pub const max_count = 1 << 56

pub type Event =
  | initialized
  | changed(reading: Reading, time: Moment)
  | frozen(count: Count, time: Moment)

// It keeps the latest `capacity` events, and any older ones that the control room hasn't
// acknowledged.
pub type EventLog {
  pub readonly capacity: Size,
  kept: Deque<Event> = Deque(),
  pub readonly count: Size = 0,         // how many events there have ever been
  pub readonly acknowledged: Size = 0,  // the number of the first that it hasn't
}
  claim 0 <= @count - @kept.size <= @acknowledged <= @count

  // An event stays, under the same number, until it has been acknowledged.
  claim every method {
    every number in @acknowledged..old @count {
      @get(number) is not none and @get(number) == (old self).get(number)
    }
  }

  claim every method except [acknowledge] { @acknowledged == old @acknowledged }

pub fn EventLog.new(capacity: Size) -> EventLog { EventLog { capacity } }

fn EventLog.first_kept(self) -> Int { @count - @kept.size }

pub fn EventLog.get(self, number: Size) -> Event? { @kept.get(number - @first_kept()) }

pub fn EventLog.is_backed_up(self) -> Bool { @count - @acknowledged >= @capacity }

pub fn EventLog.add(edit self, event: Event) {
  proved require @count < max_count
  claim @count == old @count + 1
  claim @get(old @count) == event

  if @kept.size >= @capacity and @first_kept() < @acknowledged { @kept.pop_front() }
  @kept.push_back(event)
  @count += 1
}

// Records that the first `count` events have reached the control room.
pub fn EventLog.acknowledge(edit self, count: Size) {
  proved require count <= @count
  claim @acknowledged == max(old @acknowledged, count)

  @acknowledged = max(@acknowledged, count)
}
