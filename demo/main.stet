// Drags a dimmer over a slow lamp, and prints what a screen would draw after each event.
//
// An app has the same loop, with real events and a real timer in place of the script.

import steady { Control, Device, Update }

type Event = drag(Int) | release(Int) | report(Int) | timer

const script: List<(Duration, Event, Text)> = [
  (0ms, :report(20), "the lamp says 20"),
  (1000ms, :drag(40), "you drag to 40"),
  (1100ms, :drag(60), "you drag to 60"),
  (1300ms, :drag(75), "you drag to 75"),
  (1320ms, :report(39), "an echo: 39"),
  (1350ms, :release(80), "you let go at 80"),
  (1700ms, :report(60), "an echo: 60"),
  (2000ms, :report(71), "a fade: 71"),
  (2300ms, :report(79), "rounded: 79"),
  (5000ms, :report(30), "the wall dimmer: 30"),
  (8000ms, :release(100), "you click 100"),
  (12_000ms, :report(30), "the lamp is still at 30"),
]

fn handle(edit dimmer: Control, event: Event, now: Duration) -> Update {
  match event {
    :drag(value) => dimmer.drag(value, now)
    :release(value) => dimmer.release(value, now)
    :report(value) => dimmer.report("lamp", value, now)
    :timer => dimmer.tick(now)
  }
}

fn draw(update: Update, now: Duration, caption: Str) {
  track = if update.value is some(value) {
    "{"=".repeat(value / 5)}O{"-".repeat(20 - value / 5)} {"{value}".pad_start(3)}"
  } else {
    "no value yet"
  }

  var line = "{now.float_seconds().to_fixed(2).pad_start(5)}  {caption.pad_end(24)}"
  line.add("{track}  {update.status}")
  for command in update.commands { line.add(", send {command.value}") }
  Console.print(line)
}

fn main() {
  var dimmer = steady.slider(0, 100, [Device { id: "lamp", tolerance: 1 }])
  var wake_at: Duration? = none
  for (now, event, caption) in script {
    while wake_at is some(due) and due <= now {
      woken = handle(edit dimmer, :timer, due)
      draw(woken, due, "the timer fires")
      wake_at = woken.wake_at
    }

    update = handle(edit dimmer, event, now)
    draw(update, now, caption)
    wake_at = update.wake_at
  }
}
