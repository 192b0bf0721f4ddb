// The terms that steady.stet's claims are written in. None of this is built.

part of steady

spec fn keeps_its_setup(before: Control, after: Control) -> Bool {
  after.low == before.low
    and after.high == before.high
    and after.blend == before.blend
    and after.links.size == before.links.size
    and every i, link in before.links { after.links[i].device == link.device }
}

spec fn other_end(control: Control) -> Value {
  if (control.value() else control.low) <= control.low { control.high } else { control.low }
}

spec fn has_command(commands: [Command], link: Link, value: Int) -> Bool {
  any command in commands { command.device == link.device.id and command.value == value }
}

spec fn is_sent_or_queued(value: Int, link: Link, commands: [Command]) -> Bool {
  (link.queued is some(queued) and queued == value) or has_command(commands, link, value)
}

// Each value that was waiting for its turn is either sent now or still waiting.
spec fn loses_nothing(before: [Link], after: [Link], commands: [Command]) -> Bool {
  after.size == before.size and every i, link in before {
    after[i].device == link.device
      and if link.queued is some(value) {
        is_sent_or_queued(value, after[i], commands)
      } else {
        true
      }
  }
}

// A waiting value is sent as soon as its device is ready, which starts the spacing again. Nothing
// else is sent.
spec fn sends_just_what_is_due(
  before: [Link],
  after: [Link],
  commands: [Command],
  now: Duration,
) -> Bool {
  after.size == before.size
    and (every i, link in before { takes_its_turn(link, after[i], commands, now) })
    and every command in commands {
      any link in before {
        link.device.id == command.device and link.queued == command.value and link.is_ready(now)
      }
    }
}

spec fn takes_its_turn(before: Link, after: Link, commands: [Command], now: Duration) -> Bool {
  if before.queued is some(value) and before.is_ready(now) {
    has_command(commands, before, value) and after.queued is none and after.last_sent_at() == now
  } else {
    after.queued == before.queued and after.last_sent_at() == before.last_sent_at()
  }
}
