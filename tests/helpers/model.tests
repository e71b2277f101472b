// A slow model of the arbiter, written from the spec's words. It remembers every copy, and works
// out each answer afresh from that history.
import arbiter { Channel, Counts, Outcome }
import ./common { Arrival }

pub data Model { skew: Int, now: Int = 0, history: List<Arrival> = [] }

pub fn Model.copies(self, frame: Int) -> List<Arrival> {
  @history.filter(it => it.frame == frame and it.validity != :unreadable)
}

pub fn Model.is_closed(self, frame: Int, time: Int) -> Bool {
  @copies(frame).any(earlier => time - earlier.time > @skew)
}

fn Model.copies_in_time(self, frame: Int) -> List<Arrival> {
  @copies(frame).filter(it => not @is_closed(frame, it.time))
}

fn Model.valid_copies(self, frame: Int) -> List<Arrival> {
  @copies_in_time(frame).filter(it => it.validity == :valid)
}

fn Model.disagrees(self, frame: Int) -> Bool {
  valid = @valid_copies(frame)
  valid.any(x => valid.any(y => x.channel != y.channel and x.payload != y.payload))
}

fn Model.is_late(self, arrival: Arrival) -> Bool {
  arrival.validity != :unreadable and @is_closed(arrival.frame, arrival.time)
}

pub fn Model.receive(edit self, arrival: Arrival) -> Outcome {
  disagreed = @disagrees(arrival.frame)
  @now = arrival.time
  @history.push(arrival)
  if @is_late(arrival) { return :late }
  if arrival.validity != :valid { return :bad }
  if @valid_copies(arrival.frame).size == 1 { return :deliver }
  if @disagrees(arrival.frame) and not disagreed { :disagreement } else { :duplicate }
}

pub fn Model.counts(self, channel: Channel) -> Counts {
  own = @history.filter(it => it.channel == channel)
  Counts {
    missing: Set.of(@history.map(it => it.frame)).count(frame => {
      @is_closed(frame, @now) and @copies_in_time(frame).all(it => it.channel != channel)
    }),
    bad: own.count(it => it.validity != :valid),
    late: own.count(it => @is_late(it)),
  }
}

pub fn Model.skipped(self) -> Int {
  brought = @history.filter(it => it.validity != :unreadable).map(it => it.frame)
  lowest = brought.min() else return 0
  highest = brought.max() else return 0
  highest - lowest + 1 - Set.of(brought).size
}
