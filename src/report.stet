// What the command writes.
import json { Json }
import ./channel { Channel, Message }

pub data Report { leftovers: List<Message> }

pub Report is Json { writes_null = true }

pub fn Report.of(channel: Channel) -> Report { Report { leftovers: channel.messages } }
