// Compares the arbiter with a slow model that's written from the spec's words. The model remembers
// every copy, and works out each answer afresh from that history.
import arbiter { Arbiter, Channel, Counts, Frame, Outcome, TimeWentBack, Validity }
import ./helpers/common { at }

// The ranges are small so that copies often share a frame, a payload or an instant.
type Few = Int where 0 <= it <= 3
type Pause = Int where -1 <= it <= 2

pub table Payload | text: Str {
  go              | "go"
  no              | "no"
  empty           | ""
}

data Drawn { channel: Channel, sequence: Few, payload: Payload, validity: Validity }
type Step = arrive(Pause, Drawn) | wait(Pause)

pub data Sent { channel: Channel, sequence: Int, payload: Payload, validity: Validity }

fn Drawn.sent(self) -> Sent {
  Sent { channel: @channel, sequence: @sequence, payload: @payload, validity: @validity }
}

pub data Arrival { sent: Sent, time: Int }
pub data Model { skew: Int, now: Int = 0, history: List<Arrival> = [] }

pub fn Model.copies(self, sequence: Int) -> List<Arrival> {
  @history.filter(it => it.sent.sequence == sequence and it.sent.validity != :unreadable)
}

pub fn Model.is_closed(self, sequence: Int, time: Int) -> Bool {
  @copies(sequence).any(earlier => time - earlier.time > @skew)
}

fn Model.copies_in_time(self, sequence: Int) -> List<Sent> {
  @copies(sequence).filter(it => not @is_closed(sequence, it.time)).map(it => it.sent)
}

fn Model.valid_copies(self, sequence: Int) -> List<Sent> {
  @copies_in_time(sequence).filter(sent => sent.validity == :valid)
}

fn Model.disagrees(self, sequence: Int) -> Bool {
  valid = @valid_copies(sequence)
  valid.any(x => valid.any(y => x.channel != y.channel and x.payload != y.payload))
}

fn Model.is_late(self, arrival: Arrival) -> Bool {
  arrival.sent.validity != :unreadable and @is_closed(arrival.sent.sequence, arrival.time)
}

pub fn Model.receive(edit self, sent: Sent) -> Outcome {
  disagreed = @disagrees(sent.sequence)
  arrival = Arrival { sent, time: @now }
  @history.push(arrival)
  if @is_late(arrival) { return :late }
  if sent.validity != :valid { return :bad }
  if @valid_copies(sent.sequence).size == 1 { return :deliver }
  if @disagrees(sent.sequence) and not disagreed { :disagreement } else { :duplicate }
}

pub fn Model.counts(self, channel: Channel) -> Counts {
  own = @history.filter(it => it.sent.channel == channel)
  Counts {
    missing: Set.of(@history.map(it => it.sent.sequence)).count(sequence => {
      @is_closed(sequence, @now) and @copies_in_time(sequence).all(sent => sent.channel != channel)
    }),
    bad: own.count(it => it.sent.validity != :valid),
    late: own.count(it => @is_late(it)),
  }
}

fn Model.skipped(self) -> Int {
  brought = @history.filter(it => it.sent.validity != :unreadable).map(it => it.sent.sequence)
  lowest = brought.min() else return 0
  highest = brought.max() else return 0
  highest - lowest + 1 - Set.of(brought).size
}

fn give(edit bus: Arbiter, sent: Drawn, time: Int) -> Outcome {
  frame = Frame { sequence: u64(sent.sequence), payload: sent.payload.text }
  bus.receive(sent.channel, frame, at(time * 1us), _ => sent.validity)
}

fn compare(skew: Few, steps: [Step]) {
  var bus = Arbiter.new(skew * 1us), model = Model { skew }
  bus.advance(at(0us))
  for step in steps {
    match step {
      :arrive(-1, sent) => expect give(edit bus, sent, model.now - 1) fails TimeWentBack { .. }
      :wait(-1) => expect bus.advance(at((model.now - 1) * 1us)) fails TimeWentBack { .. }
      :arrive(pause, sent) => {
        model.now += pause
        expect give(edit bus, sent, model.now) == model.receive(sent.sent())
      }
      :wait(pause) => {
        model.now += pause
        bus.advance(at(model.now * 1us))
      }
    }

    for channel in Channel.all { expect bus.counts(channel) == model.counts(channel) }
    expect bus.skipped() == model.skipped()
  }
}

test "any mix of copies and waits matches the model" (skew: Few, steps: List<Step>) {
  compare(skew, steps)
}

// Generated steps seldom give one frame several valid copies in time, so this tries them all.
test "every way for three copies of a frame to arrive matches the model" {
  var choices = List<Step>()
  for channel in Channel.all {
    for validity in Validity.all {
      for payload in Payload.all {
        sent = Drawn { channel, sequence: 1, payload, validity }
        for pause in 0..=1 { choices.push(:arrive(pause, sent)) }
      }
    }
  }

  for first in choices {
    for second in choices {
      for third in choices { compare(1, [first, second, third, :wait(2)]) }
    }
  }
}
