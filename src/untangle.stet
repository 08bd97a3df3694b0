// Decides which ticket each message belongs to.
import ./channel { Channel, keeps_replies_together }
import ./clues { Clues }

pub data Assignment {
  // For each message, the index of its ticket, or none if it's left over.
  places: List<Size?>,
  // For each ticket, the position of the message that asked for help.
  requests: List<Size>,
}

// It places whole threads, so no guess can part a reply from its parent.
pub fn untangle(channel: Channel, clues: [Clues]) -> Assignment {
  claim keeps_replies_together(channel.messages, result.places)

  var ticket_of_thread = Map<Size, Size>(), requests = List<Size>()
  for at, thread in channel.threads {
    if clues[at].intent.is_request() and not ticket_of_thread.has(thread) {
      ticket_of_thread[thread] = requests.size
      requests.push(at)
    }
  }

  Assignment { places: channel.threads.map(thread => ticket_of_thread.get(thread)), requests }
}
