// Compares the arbiter with a cycle with a slow model. The model numbers each copy by the four
// rules in README.md, from the whole history, and leaves the rest to the model of the plain
// arbiter.
import arbiter { Channel, Frame, Receipt, TimeWentBack, Validity, WrappingArbiter }
import random
import ./helpers/common { Arrival, Payload, at }
import ./helpers/model { Model }

data WrappingModel {
  cycle: Int,
  quiet_time: Int,
  // Its history has full numbers in place of counters.
  plain: Model,
  // The numbers that each run was the first to give.
  runs: List<List<Int>> = [],
  // How many frames there had been, each time that it was told of a restart.
  told_after: List<Int> = [],
}

fn WrappingModel.number(edit self, channel: Channel, counter: Int) -> Int {
  now = @plain.now
  cycle = @cycle
  copies = @plain.history.filter(it => it.validity != :unreadable)
  if copies.last_where(it => it.channel == channel) is some(previous)
      and previous.frame % cycle == counter
      and now - previous.time <= @quiet_time {
    return previous.frame
  }

  numbers = @runs.flat_map(run => copy run)
  if numbers.first_where(it => it % cycle == counter and not @plain.is_closed(it, now))
      is some(open) {
    return open
  }

  highest = numbers.max() else 0
  candidates = List.filled_by(highest / cycle + 3, turns => turns * cycle + counter)
  if @told_after.has(numbers.size)
      or numbers.all(it => now - @plain.copies(it)[0].time > @quiet_time) {
    first = candidates.first_where(it => it >= highest + cycle) else panic("too few candidates")
    @runs.push([first])
    return first
  }

  nearest = candidates.min_by(it => ((it - highest).abs(), it)) else panic("no candidates")
  if not numbers.has(nearest) { @runs[@runs.size - 1].push(nearest) }
  nearest
}

fn WrappingModel.receive(
  edit self,
  channel: Channel,
  counter: Int,
  payload: Payload,
  validity: Validity,
) -> Receipt {
  arrival = Arrival { channel, frame: counter, time: @plain.now, validity, payload }
  if validity == :unreadable or counter >= @cycle {
    outcome = @plain.receive(Arrival { ..arrival, validity: :unreadable })
    return Receipt { outcome, number: none }
  }

  number = @number(channel, counter)
  Receipt { outcome: @plain.receive(Arrival { ..arrival, frame: number }), number: i128(number) }
}

fn WrappingModel.note_restart(edit self) { @told_after.push(@runs.sum(run => run.size)) }

fn WrappingModel.skipped(self) -> Int {
  @runs.sum(run => {
    numbers = run.sorted()
    numbers[numbers.size - 1] - numbers[0] + 1 - numbers.size
  })
}

// The ranges are small, so that counters often meet and pauses often end on a limit.
type Few = Int where 0 <= it <= 3
type SmallCycle = Int where 3 <= it <= 8
type Counter = Int where 0 <= it <= 8
type Pause = Int where -1 <= it <= 7

data Settings { skew: Few, cycle: SmallCycle, quiet_past_skew: Few }
type Step = arrive(Pause, Channel, Counter, Payload, Validity) | wait(Pause) | tell(Pause)

fn compare(settings: Settings, steps: [Step]) {
  Settings { skew, cycle, quiet_past_skew } = settings
  quiet_time = Int(skew) + quiet_past_skew
  var bus = WrappingArbiter.new(skew * 1us, cycle, quiet_time * 1us)
  var model = WrappingModel { cycle, quiet_time, plain: Model { skew } }
  bus.advance(at(0us))
  for step in steps {
    too_early = at((model.plain.now - 1) * 1us)
    match step {
      :wait(-1) => expect bus.advance(too_early) fails TimeWentBack { .. }
      :wait(pause) => {
        model.plain.now += pause
        bus.advance(at(model.plain.now * 1us))
      }
      :tell(-1) => expect bus.note_restart(too_early) fails TimeWentBack { .. }
      :tell(pause) => {
        model.plain.now += pause
        model.note_restart()
        bus.note_restart(at(model.plain.now * 1us))
      }
      :arrive(pause, channel, counter, payload, validity) => {
        frame = Frame { sequence: u64(counter), payload: payload.text }
        now = at((model.plain.now + pause) * 1us)
        if pause < 0 {
          expect bus.receive(channel, frame, now, _ => validity) fails TimeWentBack { .. }
        } else {
          model.plain.now += pause
          expect bus.receive(channel, frame, now, _ => validity)
            == model.receive(channel, counter, payload, validity)
        }
      }
    }

    for channel in Channel.all { expect bus.counts(channel) == model.plain.counts(channel) }
    expect bus.skipped() == model.skipped() and bus.restarts() == max(model.runs.size - 1, 0)
  }
}

test "any mix of copies and waits matches the model" (settings: Settings, steps: List<Step>) {
  compare(settings, steps)
  compare(settings, steps.filter(step => step is not :tell(_)))
}

// Generated steps seldom keep one run going for several cycles, so these pause less.
test "busy traffic matches the model" (settings: Settings, seed: u32) {
  var rng = random.new(seed), steps = List<Step>()
  is_ever_told = each(false, true)
  for _ in 0..50 {
    if is_ever_told and rng.below(6) == 0 { steps.push(:tell(rng.below(3) - 1)) }
    pause = [-1, 0, 0, 0, 0, 1, 1, 1, 2, 3][rng.below(10)]
    validity = [Validity.valid, :valid, :valid, :damaged, :unreadable][rng.below(5)]
    counter = rng.below(settings.cycle + 1)
    steps.push(
      :arrive(pause, Channel.all[rng.below(2)], counter, Payload.all[rng.below(2)], validity)
    )
  }

  compare(settings, steps)
}
