// Lets a long list of durations be written on one line.
import time

// Reads a list such as "5m 1h 2d". It's for a constant, so a mistake in it stops the build.
pub fn parse_list(text: Str) -> List<Duration> {
  text.words().map(word => time.parse_duration(word) else panic("that's a duration"))
}
