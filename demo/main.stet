// Plays back a bad hour for a switch with four ports, and prints what the damper publishes. A real
// program would pass `Clock.monotonic()`, and sleep until its next report or release.

import damper { Damper, State, Update }

const ports: List<Text> = ["eth1", "eth2", "eth3", "eth4"]
const switch_name: Text = "the switch"

type Monitor { links: Damper<Text, Text>, start: MonotonicTime, now: MonotonicTime }

fn Monitor.report(edit self, names: [Text], state: State) {
  for name in names {
    update = @links.report(name, switch_name, state, @now)
    @publish(update)
  }
}

// Lets time pass, and wakes for each release on the way.
fn Monitor.wait(edit self, length: Duration) {
  end = @now + length
  while @links.next_release() is some(time) and time <= end {
    @now = time
    update = @links.advance(@now)
    @publish(update)
  }

  @now = end
}

fn Monitor.publish(self, update: Update<Text>) {
  for change in update.changes {
    Console.print("  {@stamp(@now)}  {change.key} is {change.state}")
  }
}

fn Monitor.stamp(self, time: MonotonicTime) -> Text {
  seconds = (time - @start).seconds()
  "{(seconds / 60).zero_pad(2)}:{(seconds % 60).zero_pad(2)}"
}

// Takes the ports down and up five times in 45 seconds, and says who was charged.
fn Monitor.flap(edit self, names: [Text]) {
  for _ in 0..5 {
    for state in [State.down, :up] {
      @wait(5s)
      @report(names, state)
    }
  }

  status = @links.status(names[0]) else panic("the port was just reported")
  shared = @links.parent_penalty(switch_name) else panic("the switch has ports")
  charges = "{names[0]} has {status.penalty.points.round()} points"
  Console.print("  {@stamp(@now)}  ({charges}, and {switch_name} has {shared.points.round()})")
  @wait(15m)
}

fn main() {
  start = Clock.monotonic()
  var monitor = Monitor { links: Damper.new(), start, now: start }
  Console.print("The ports come up.")
  monitor.report(ports, :up)

  Console.print("\nA loose cable drops eth1 five times. Only two falls are published.")
  monitor.flap(ports[..1])

  Console.print("\nIt happens again, and now eth1 takes longer to cool.")
  monitor.flap(ports[..1])

  Console.print("\nThe switch drops every port five times, and is blamed in their place.")
  monitor.flap(ports.reversed())
}
