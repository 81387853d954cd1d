// A simulated network that loses, delays, reorders and repeats messages. A seed fixes all of that.
import random

pub type Percent = Int where 0 <= it <= 100, "must be from 0 to 100"

pub data Conditions {
  loss: Percent = 0,
  repeat: Percent = 0,  // How often a message that gets through arrives twice.
  max_delay: Duration = 0s,
  seed: Int = 1,
}

// Longer than any round trip, so a message is only sent again if something was lost.
pub fn Conditions.retry_after(self) -> Duration { @max_delay * 2 + 100ms }

data Flight<T> { arrives_at: Duration, number: Size, message: T }

// The number settles ties, so that a run doesn't depend on how the heap is laid out.
fn lands_first<T>(a: Flight<T>, b: Flight<T>) -> Bool {
  (a.arrives_at, a.number) < (b.arrives_at, b.number)
}

pub type Network<T> {
  conditions: Conditions,
  rng: random.Rng,
  in_flight: Heap<Flight<T>>,
  pub readonly sent: Size = 0,
  pub readonly lost: Size = 0,
  pub readonly repeated: Size = 0,
}

pub spec fn Network.messages<T>(self) -> [T] { @in_flight.items().map(flight => flight.message) }

pub spec fn Network.carries<T>(self, message: T) -> Bool {
  any carried in @messages() { identical(carried, message) }
}

pub fn Network.new<T>(conditions: Conditions) -> Network<T> {
  claim result.messages().is_empty()

  Network { conditions, rng: random.new(conditions.seed), in_flight: Heap() }
}

// Returns false if the message is lost. That's for the run's log, and no node may know it.
pub fn Network.send<T: Copy>(edit self, now: Duration, take message: T) -> Bool {
  // The network never makes up a message, or changes one.
  claim every carried in @messages() { identical(carried, message) or (old self).carries(carried) }

  @sent += 1
  if @rng.below(100) < @conditions.loss {
    @lost += 1
    return false
  }

  if @rng.below(100) < @conditions.repeat {
    @launch(now, message)
    @repeated += 1
  }

  @launch(now, message)
  true
}

fn Network.launch(edit self, now: Duration, take message: T) {
  arrives_at = now + @rng.between(0, @conditions.max_delay.ms()) * 1ms
  @in_flight.push(
    Flight { arrives_at, number: @sent + @repeated, message },
    (a, b) => lands_first(a, b),
  )
}

pub fn Network.next_arrival(self) -> Duration? { @in_flight.peek()?.arrives_at }

// Takes one message that has arrived by `now`.
pub fn Network.deliver(edit self, now: Duration) -> T? {
  claim if result is some(message) { (old self).carries(message) }
  claim every carried in @messages() { (old self).carries(carried) }

  if (try @next_arrival()) > now { return none }
  (try @in_flight.pop((a, b) => lands_first(a, b))).message
}
