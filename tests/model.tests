// Compares the arbiter with the slow model in helpers/model.tests.
import arbiter { Arbiter, Channel, Frame, Outcome, TimeWentBack, Validity }
import ./helpers/common { Arrival, Payload, at }
import ./helpers/model { Model }

// The ranges are small so that copies often share a frame, a payload or an instant.
type Few = Int where 0 <= it <= 3
type Pause = Int where -1 <= it <= 2
type Step = arrive(Pause, Channel, Few, Payload, Validity) | wait(Pause)

fn give(edit bus: Arbiter, arrival: Arrival) -> Outcome {
  frame = Frame { sequence: u64(arrival.frame), payload: arrival.payload.text }
  bus.receive(arrival.channel, frame, at(arrival.time * 1us), _ => arrival.validity)
}

fn compare(skew: Few, steps: [Step]) {
  var bus = Arbiter.new(skew * 1us), model = Model { skew }
  bus.advance(at(0us))
  for step in steps {
    match step {
      :arrive(pause, channel, frame, payload, validity) => {
        arrival = Arrival { channel, frame, time: model.now + pause, validity, payload }
        if pause < 0 {
          expect give(edit bus, arrival) fails TimeWentBack { .. }
        } else {
          expect give(edit bus, arrival) == model.receive(arrival)
        }
      }
      :wait(-1) => expect bus.advance(at((model.now - 1) * 1us)) fails TimeWentBack { .. }
      :wait(pause) => {
        model.now += pause
        bus.advance(at(model.now * 1us))
      }
    }

    for channel in Channel.all { expect bus.counts(channel) == model.counts(channel) }
    expect bus.skipped() == model.skipped()
  }
}

test "any mix of copies and waits matches the model" (skew: Few, steps: List<Step>) {
  compare(skew, steps)
}

// Generated steps seldom give one frame several valid copies in time, so this tries them all.
test "every way for three copies of a frame to arrive matches the model" {
  var choices = List<Step>()
  for channel in Channel.all {
    for validity in Validity.all {
      for payload in Payload.all {
        for pause in 0..=1 { choices.push(:arrive(pause, channel, 1, payload, validity)) }
      }
    }
  }

  for first in choices {
    for second in choices {
      for third in choices { compare(1, [first, second, third, :wait(2)]) }
    }
  }
}
