// Turns the doubts into the list for review.
import ./channel { Message }
import ./decisions { Decision, has_seen, seen_items }
import ./doubt { Doubt, Place, Reason }
import ./moves { Layout }

pub data ReviewItem {
  message: Text,  // its id
  author: Text,
  text: Text,
  ticket: Int?,  // its number, or none for a leftover
  reason: Reason,
  alternatives: List<Place>,
}

// Whether the message is listed for review, or the reviewer has seen that item.
pub spec fn is_noticed(
  message: Message,
  reason: Reason,
  review: [ReviewItem],
  decisions: [Decision],
) -> Bool {
  has_seen(decisions, message.id, reason)
    or any item in review { item.message == message.id and item.reason == reason }
}

// The items are in the order of their messages. Those that the reviewer has seen are left out.
pub fn list_for_review(
  doubts: [Doubt],
  messages: [Message],
  layout: Layout,
  decisions: [Decision],
) -> List<ReviewItem> {
  claim every doubt in doubts {
    doubt.at < messages.size and is_noticed(messages[doubt.at], doubt.reason, result, decisions)
  }

  seen = seen_items(decisions)
  var items = doubts
    .sorted_by(doubt => doubt.at)
    .map(doubt => ReviewItem.of(doubt, messages[doubt.at], layout))
  items.retain(item => not seen.has((item.message, item.reason)))
  items
}

fn ReviewItem.of(doubt: Doubt, message: Message, layout: Layout) -> ReviewItem {
  ReviewItem {
    message: message.id,
    author: message.author,
    text: message.text,
    ticket: layout.places[doubt.at].map(index => Int(layout.numbers[index])),
    reason: doubt.reason,
    alternatives: doubt.alternatives.map(other => if other is :ticket(index) {
      Place.ticket(layout.numbers[index])
    } else {
      other
    }),
  }
}
