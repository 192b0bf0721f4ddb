// The terms that steady.stet's claims are written in. None of this is built.

part of steady

// What's true of every call that returns an Update, so a new one has to claim this too. `choice` is
// the value that the user chose in this call, if any.
spec fn keeps_the_rules(
  before: Control,
  after: Control,
  choice: Value?,
  now: Duration,
  update: Update,
) -> Bool {
  time = latest_time(before, now)
  after.clock == time
    and sends_just_what_is_due(before.links, after.links, choice, update.commands, time)
    and has_one_for_each_device(update.commands)
}

spec fn latest_time(control: Control, now: Duration) -> Duration {
  if control.clock is some(last) and last > now { last } else { now }
}

// A drag chooses its value, unless the control is already held there.
spec fn moved_to(control: Control, value: Value) -> Value? {
  if control.is_held() and control.value() == value { none } else { value }
}

spec fn keeps_its_setup(before: Control, after: Control) -> Bool {
  after.low == before.low
    and after.high == before.high
    and after.blend == before.blend
    and after.links.size == before.links.size
    and every i, link in before.links { after.links[i].device == link.device }
}

spec fn other_end(control: Control) -> Value {
  if (control.value() else control.low) <= control.low { control.high } else { control.low }
}

spec fn has_command(commands: [Command], link: Link, value: Int) -> Bool {
  any command in commands { command.device == link.device.id and command.value == value }
}

spec fn is_sent_or_queued(value: Int, link: Link, commands: [Command]) -> Bool {
  (link.queued is some(queued) and queued == value) or has_command(commands, link, value)
}

// Each value that was waiting for its turn is either sent now or still waiting.
spec fn loses_nothing(before: [Link], after: [Link], commands: [Command]) -> Bool {
  after.size == before.size and every i, link in before {
    after[i].device == link.device
      and if link.queued is some(value) {
        is_sent_or_queued(value, after[i], commands)
      } else {
        true
      }
  }
}

// The newest value is sent as soon as its device is ready, which starts the spacing again. Nothing
// else is sent.
spec fn sends_just_what_is_due(
  before: [Link],
  after: [Link],
  choice: Value?,
  commands: [Command],
  now: Duration,
) -> Bool {
  after.size == before.size
    and (every i, link in before { takes_its_turn(link, after[i], choice, commands, now) })
    and every command in commands {
      any link in before {
        link.device.id == command.device
          and (choice else link.queued) == command.value
          and link.is_ready(now)
      }
    }
}

spec fn takes_its_turn(
  before: Link,
  after: Link,
  choice: Value?,
  commands: [Command],
  now: Duration,
) -> Bool {
  newest = choice else before.queued
  if newest is some(value) and before.is_ready(now) {
    has_command(commands, before, value) and after.queued is none and after.last_sent_at() == now
  } else {
    after.queued == newest and after.last_sent_at() == before.last_sent_at()
  }
}

spec fn has_distinct_ids(all: [Link]) -> Bool {
  every i, link in all {
    every j in 0..i { all[j].device.id != link.device.id }
  }
}

spec fn has_one_for_each_device(commands: [Command]) -> Bool {
  every i, command in commands {
    every j in 0..i { commands[j].device != command.device }
  }
}
