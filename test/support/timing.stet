// How the scripts in test/ time their work, and how they fail.

const time_limit = 10s

pub data WrongAnswer { title: Text, reason: Text }

pub WrongAnswer is Shown {
  fn text(self) -> Text { "{@title}: {@reason}" }
}

// Prints how long the work takes, and fails if that's over the limit.
pub fn timed<T: Owned, E>(title: Str, work: fn() -> T fails E) -> T fails E | WrongAnswer {
  start = Clock.monotonic()
  answer = work()
  elapsed = Clock.monotonic() - start
  if elapsed > time_limit { fail WrongAnswer { title, reason: "it took {elapsed}" } }
  Console.print("{title}: {elapsed.ms()} ms")
  answer
}
