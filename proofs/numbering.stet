// Which full number each copy gets, and when a run starts, in terms of the log alone.

part of proved

// This only stands apart from WrappingRecording to keep each proof short.
pub type Numbering {
  recording: WrappingRecording,
  // Whether the arbiter has been told of a restart at all.
  was_ever_told: Bool = false,
  // Whether it has been told since the log's last new frame.
  awaits_restart: ProofOnly<Bool> = proof_only(false),
}
  // After a restart, every number is higher than all those before it, unless it belongs to an
  // earlier run. By the rules in `receive`, only a repeat or an open window can give it such a one.
  claim every before in @recording.log {
    every after in @recording.log {
      if before.restarts < after.restarts and after.is_numbered() and before.is_numbered() {
        after.number > before.number or any earlier in @recording.log {
          earlier.restarts < after.restarts and earlier.is_copy_of(after.number)
        }
      }
    }
  }

  // If it's never told, no window outlasts its run. Then the one exception is a stuck channel's
  // repeat, which is late.
  claim @was_ever_told or every before in @recording.log {
    every after in @recording.log {
      if before.restarts < after.restarts and after.is_numbered() and before.is_numbered() {
        after.number > before.number
          or (after.outcome is :late and any earlier in @recording.log {
            earlier.restarts < after.restarts
              and earlier.channel == after.channel
              and earlier.is_copy_of(after.number)
          })
      }
    }
  }

  // The rest tie the arbiter's state to the log.
  claim @recording.arbiter.awaits_restart == @awaits_restart
    and (@was_ever_told or not @awaits_restart)
  claim every entry in @recording.log { entry.restarts <= @recording.arbiter.restarts() }
  claim @recording.arbiter.full_numbers().highest == highest_number(@recording.log)
  claim every entry in @recording.log {
    if entry.is_numbered() and entry.restarts < @recording.arbiter.restarts() {
      entry.number < @recording.arbiter.full_numbers().lowest_in_reach()
        and entry.number < @recording.arbiter.full_numbers().lowest
    }
  }

  claim every entry in @recording.log {
    if entry.is_numbered() and entry.number < @recording.arbiter.full_numbers().lowest {
      any earlier in @recording.log {
        earlier.restarts < @recording.arbiter.restarts()
          and (@was_ever_told or earlier.channel == entry.channel)
          and earlier.is_copy_of(entry.number)
      }
    }
  }

  claim every counter: u64 {
    if not @was_ever_told and @recording.arbiter.window(counter) is some(window) {
      window.number >= @recording.arbiter.full_numbers().lowest
    }
  }

  claim every channel: Channel {
    if @recording.arbiter.last_copy_on(channel) is some(last) {
      previous_copy(@recording.log, channel) is some(entry)
        and entry.number == last.number
        and entry.time == last.time
    } else {
      previous_copy(@recording.log, channel) is none
    }
  }

  claim if @recording.arbiter.last_opening() is some(time) {
    (every entry in @recording.log {
      if entry.is_numbered() {
        any first in @recording.log { first.is_copy_of(entry.number) and first.time <= time }
      }
    })
      and any last in @recording.log {
        last.is_numbered() and every entry in @recording.log {
          if entry.is_copy_of(last.number) { entry.time >= time }
        }
      }
  }

pub fn Numbering.new(skew: Skew, cycle: Cycle, quiet_time: Duration) -> Numbering {
  require quiet_time >= skew
  claim result.recording.arbiter.restarts() == 0 and not result.was_ever_told

  Numbering { recording: WrappingRecording.new(skew, cycle, quiet_time) }
}

pub fn Numbering.advance(edit self, now: MonotonicTime) fails TimeWentBack {
  claim @recording.arbiter.restarts() == old @recording.arbiter.restarts()

  @recording.advance(now)
}

pub fn Numbering.note_restart(edit self, now: MonotonicTime) fails TimeWentBack {
  claim fails == (now < old @recording.arbiter.now)

  // The restart isn't counted until its run starts.
  claim @recording.arbiter.restarts() == old @recording.arbiter.restarts()
  claim @recording.arbiter.skipped() == old @recording.arbiter.skipped()

  @recording.note_restart(now)
  @was_ever_told = true
  @awaits_restart = proof_only(true)
}

pub fn Numbering.receive(
  edit self,
  channel: Channel,
  frame: Frame,
  now: MonotonicTime,
  check: Check,
) -> Receipt fails TimeWentBack {
  spec log = old @recording.log
  spec cycle = old @recording.arbiter.cycle
  spec skew = old @recording.arbiter.skew
  spec quiet_time = old @recording.arbiter.quiet_time

  // A valid or damaged copy gets its number by the first of the four rules that fits.
  spec repeated = repeated_number(log, channel, frame.sequence, now, cycle, quiet_time)
  spec open = open_number(log, frame.sequence, now, cycle, skew)
  spec is_run_due = old @awaits_restart or has_been_quiet(log, now, quiet_time)
  spec highest = highest_number(log)
  claim if succeeds and result.number is some(number) {
    if repeated is some(earlier) {
      number == earlier
    } else if open is some(earlier) {
      number == earlier
    } else if is_run_due {
      highest + cycle <= number < highest + 2 * cycle
    } else {
      -cycle <= 2 * (number - highest) < cycle
    }
  }

  // Each run after the first is a restart, and nothing else is.
  spec starts_run = repeated is none and open is none and is_run_due
  claim if succeeds {
    @recording.arbiter.restarts()
      == old @recording.arbiter.restarts()
        + Int(result.number is not none and starts_run and highest > 0)
  }

  // The jump to a new run skips nothing.
  claim if succeeds and starts_run {
    @recording.arbiter.skipped() == old @recording.arbiter.skipped()
  }

  // Once it's told, no frame is lost to the old run's numbers. A copy that's neither a repeat nor
  // in an open window is above every frame before it, and is delivered if it's valid.
  claim if succeeds
      and old @awaits_restart
      and repeated is none
      and open is none
      and result.number is some(number) {
    (every entry in log { not entry.is_numbered() or entry.number < number })
      and result.outcome == if check.of(frame) is :valid { Outcome.deliver } else { Outcome.bad }
  }

  // The rules above read the log, and the arbiter reads its own state. These show that the two
  // agree on the open window and the quiet time.
  proof open_number_is_kept(@recording, frame.sequence, now)
  proof quiet_is_kept(self, now)

  spec before = @recording.arbiter
  receipt = @recording.receive(channel, frame, now, check)
  spec after = @recording.arbiter
  spec is_new = receipt.number is some(number) and not has_copy(log, number)
  spec did_start = receipt.number is not none and starts_run

  // The prover needs the numbering rules one at a time. The first two give a number from the log.
  prove if repeated is some(earlier) and receipt.number is some(number) { number == earlier }
  prove if repeated is none and open is some(earlier) and receipt.number is some(number) {
    number == earlier
  }

  prove if repeated is not none or open is not none { not is_new }

  // The third gives one that's clear of the whole log.
  prove if did_start and receipt.number is some(number) {
    highest + cycle <= number < highest + 2 * cycle
  }

  prove if did_start { is_new }

  // The rest restore the type's claims. Only the start of a run ends the wait, counts a restart or
  // raises the lowest number.
  prove after.awaits_restart == (before.awaits_restart and not did_start)
  prove after.restarts() == before.restarts() + Int(did_start and highest > 0)
  prove if not did_start { after.full_numbers().lowest <= before.full_numbers().lowest }

  // Any window but this copy's was open before, and hasn't run out. So none outlasts a quiet time.
  prove every counter: u64 {
    if after.window(counter) is some(window) and window.number != receipt.number {
      before.window(counter) is some(earlier)
        and earlier.number == window.number
        and now - earlier.opened_at <= skew
    }
  }

  // The wait ends with the first number that the log didn't have.
  @awaits_restart = proof_only(@awaits_restart and not is_new)
  receipt
}

proof fn open_number_is_kept(recording: WrappingRecording, counter: u64, now: MonotonicTime) {
  spec arbiter = recording.arbiter
  spec found = open_number(recording.log, counter, now, arbiter.cycle, arbiter.skew)
  claim if now >= arbiter.now {
    if arbiter.window(counter) is some(window) and now - window.opened_at <= arbiter.skew {
      found is some(number) and number == window.number
    } else {
      found is none
    }
  }
}

proof fn quiet_is_kept(numbering: Numbering, now: MonotonicTime) {
  spec arbiter = numbering.recording.arbiter
  claim has_been_quiet(numbering.recording.log, now, arbiter.quiet_time)
    == not (arbiter.last_opening() is some(time) and now - time <= arbiter.quiet_time)
}

spec fn previous_copy(log: [Entry], channel: Channel) -> Entry? {
  claim if result is some(entry) {
    log.has(entry) and entry.is_numbered() and entry.channel == channel
  }

  last = try log.last()
  if last.channel == channel and last.is_numbered() {
    last
  } else {
    previous_copy(log[..log.size - 1], channel)
  }
}

spec fn repeated_number(
  log: [Entry],
  channel: Channel,
  counter: u64,
  now: MonotonicTime,
  cycle: Cycle,
  quiet_time: Duration,
) -> Int? {
  previous = try previous_copy(log, channel)
  if previous.number % cycle == counter and now - previous.time <= quiet_time {
    previous.number
  } else {
    none
  }
}

spec fn open_number(
  log: [Entry],
  counter: u64,
  now: MonotonicTime,
  cycle: Cycle,
  skew: Skew,
) -> Int? {
  opaque

  log.first_where(entry => {
    entry.is_numbered()
      and entry.number % cycle == counter
      and not has_closed(log, entry.number, now, skew)
  })?.number
}

// Whether every frame's window opened more than the quiet time ago.
spec fn has_been_quiet(log: [Entry], now: MonotonicTime, quiet_time: Duration) -> Bool {
  opaque

  every entry in log {
    not entry.is_numbered() or any first in log {
      first.is_copy_of(entry.number) and now - first.time > quiet_time
    }
  }
}

spec fn highest_number(log: [Entry]) -> Int {
  last = log.last() else return 0
  max(highest_number(log[..log.size - 1]), last.number)
}
