// Helpers that write messages briefly, for the tests of every module.
import time
import ./channel { Message }

// Returns a message that was sent this many minutes after 9:00 on a Monday.
pub fn message(id: Str, minute: Int, author: Str, text: Str, reply_to: Text? = none) -> Message {
  start = time.parse("2024-03-04T09:00:00Z") else panic("that's a time")
  Message { id, time: time.Timestamp.of(start + 1m * minute), author, text, reply_to }
}
