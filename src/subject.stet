// What a message or a ticket is about: its devices, its topics and its other telling words.
import unicode
import ./wording { Wording, word_set }

// The parts of IT that people ask about, with the words that they use for each.
table Topic  | words: Str {
  account    | "password passwords passcode login logon signin sso account locked unlock unlocked mfa 2fa authenticator credentials okta"
  permission | "access permission permissions admin license licence"
  mail       | "email emails mail mailbox inbox outlook gmail spam phishing calendar"
  printing   | "print prints printed printer printers printing toner scanner scan copier spooler tray"
  vpn        | "vpn tunnel anyconnect globalprotect"
  network    | "wifi wireless network internet ethernet router dns proxy"
  computer   | "laptop laptops desktop computer pc macbook mac boot boots bios battery charger windows"
  display    | "monitor monitors screen screens display projector hdmi dock docking"
  peripheral | "keyboard mouse trackpad usb bluetooth"
  calls      | "zoom teams webcam camera mic microphone headset audio"
  files      | "drive folder sharepoint onedrive dropbox backup disk server"
  software   | "excel powerpoint photoshop acrobat browser chrome firefox jira salesforce sap software install installed"
  phone      | "phone iphone android ipad tablet voicemail sim"
  badge      | "badge keycard fob"
}

const topic_of_word: Map<Text, Topic> = index_topics()

fn index_topics() -> Map<Text, Topic> {
  var topics = Map<Text, Topic>()
  for topic in Topic.all {
    for word in topic.words.words() { topics[word] = topic }
  }

  topics
}

// These words turn up in every conversation, so they don't tell one from another.
const common_words: Set<Text> = word_set("""
  about after again all already also and any anybody anyone anything are back because been before
  being broken can cannot cant check come could day did didnt does doesnt doing done dont down
  error even everyone fine fixed for from get gets getting give going good got great had has have
  having hello help her here hey him his how ill into isnt issue its ive just keep keeps know let
  lets like look looking looks make minute minutes more morning much need needs new nope not
  nothing now off okay once one only our out please pls problem really right same say says see
  seems she should since some someone something sorry still sure take thank thanks that thats the
  their them then there theres these they thing think this time today too tried try trying use
  very want was way well were what whats when where which while who why will with wont work worked
  working works would yeah yep yes yesterday yet you your youre
  """)

// These look like device numbers, as in "win11" and "error-809", but aren't.
const not_devices: Set<Text> = word_set("""
  win windows office ms ios macos android iphone usb usbc hdmi wifi wpa ipv tls sha utf mp ctrl fn
  error err code port floor room level tray step version covid
  """)

// After one of these words, a number is a device's. The prefix is the one in its usual asset tag.
table device_prefix(word: Str) -> Str? {
  "laptop" or "lt"                 => "LT"
  "printer" or "prn"               => "PRN"
  "desktop" or "computer" or "pc"  => "PC"
  "monitor" or "mon"               => "MON"
  "asset" or "device" or "machine" => ""
  _                                => none
}

table topic_of_prefix(prefix: Str) -> Topic? {
  "LT" or "PC" => :computer
  "PRN"        => :printing
  "MON"        => :display
  _            => none
}

// A number this long is taken to identify a device whatever word or prefix comes before it.
const telling_digits = 3

// The prefix is empty if it isn't known, as in "laptop 4471", whose tag may well be NB-4471.
pub data Device { prefix: Text, digits: Text }

fn Device.label(self) -> Text {
  if @prefix.is_empty() { "#{@digits}" } else { "{@prefix}-{@digits}" }
}

fn Device.number(self) -> Str { unicode.split_prefix_where(@digits, c => c == '0').1 }

// This is the same for each way to write one tag, such as PRN-04, prn4 and "printer 4".
pub fn Device.key(self) -> Text { "{@prefix}-{@number()}" }

const units: Set<Text> = word_set("""
  times seconds secs min mins minute minutes hour hours hrs day days week weeks month months year
  years
  """)

// Whether a number before these words is a count, as in "restarted my laptop 3 times".
fn starts_with_unit(words: [Text]) -> Bool {
  words is [first, ..] and units.has(first) and words is not ["times", "out", ..]
}

fn find_device(previous: Str, word: Str, rest: [Text]) -> Device? {
  (letters, digits) = unicode.split_suffix_where(word, c => c.is_digit())
  if digits.is_empty() { return none }
  if letters.is_empty() {
    prefix = try device_prefix(previous)
    if starts_with_unit(rest) { return none }
    return Device { prefix: if digits.size >= telling_digits { "" } else { prefix }, digits }
  }

  if letters.size < 2 or not letters[0].is_letter() or not_devices.has(letters) { return none }
  Device { prefix: letters.upper_ascii(), digits }
}

// Whether the word is one of a topic's, or may be a device's tag or number.
pub fn is_technical_word(word: Str) -> Bool {
  topic_of_word.has(word) or (word.bytes.last() is some(last) and last.is_digit())
}

// Drops an English ending, so that "update", "updates" and "updating" are one term.
fn stem(word: Str) -> Str {
  for ending in ["ing", "ed", "es", "s", "e"] {
    if word.strip_suffix(ending) is some(rest) and rest.size >= 3 { return rest }
  }

  word
}

pub type Subject {
  pub readonly devices: Map<Text, Device> = Map(),  // by their keys
  device_numbers: Set<Text> = Set(),  // the devices' numbers that are long enough to tell by
  pub readonly topics: Set<Text> = Set(),
  kinds: Set<Topic> = Set(),  // the topics, and those that the devices' tags imply
  // The other telling words, as stems, and each bare number: one that's written without a prefix.
  // `shares_device` and `keywords` look for those here.
  pub readonly terms: Set<Text> = Set(),
}

pub fn Subject.empty() -> Subject { Subject {} }

pub fn Subject.of(wording: Wording) -> Subject {
  var subject = Subject {}
  for clause in wording.clauses {
    for at, word in clause.words {
      previous: Str = if at > 0 { clause.words[at - 1] } else { "" }
      if topic_of_word.get(word) is some(topic) {
        subject.topics.add(topic.name)
        subject.kinds.add(topic)
      }

      if find_device(previous, word, clause.words[at + 1..]) is some(device) {
        subject.add_device(device)
      } else if word.size >= 3 and not common_words.has(word) {
        subject.terms.add(stem(word))
      }
    }
  }

  subject
}

fn Subject.add_device(edit self, device: Device) {
  if device.digits.size >= telling_digits { @device_numbers.add(device.digits) }

  // The number in "laptop 4471" is as bare as the one in "4471 is dead", which is just a word. So
  // it's a term too, and both match LT-4471. A tag's number isn't, or PRN-4471 would match as well.
  if device.prefix.is_empty() { @terms.add(device.digits) }
  if topic_of_prefix(device.prefix) is some(topic) { @kinds.add(topic) }
  _ = @devices.get_or_insert(device.key(), device)
}

pub fn Subject.add(edit self, other: Subject) {
  for _, device in other.devices { @add_device(device) }
  @topics.add_all(other.topics)
  @kinds.add_all(other.kinds)
  @terms.add_all(other.terms)
}

// Leaves out a bare number if the same device is also named by its whole tag.
pub fn Subject.device_labels(self) -> List<Text> {
  tagged = Set.of(
    @devices.values().filter(device => not device.prefix.is_empty()).map(device => device.digits)
  )
  @devices.values()
    .filter(device => not device.prefix.is_empty() or not tagged.has(device.digits))
    .map(device => device.label())
}

pub fn Subject.is_technical(self) -> Bool { not @devices.is_empty() or not @topics.is_empty() }

pub fn Subject.size(self) -> Int { @devices.size + @terms.size }

// Returns what to look a conversation up by. Two subjects that share a topic or a device have one
// of these in common, since the last two lists have what `shares_device` matches numbers by.
pub fn Subject.keywords(self) -> List<Text> {
  @topics.keys()
    + @devices.keys()
    + @device_numbers.keys()
    + @terms.filter(term => term[0].is_digit()).keys()
}

// Whether the two name the same device, even if one gives only a bare number. It only loops over
// `self`, so pass the larger subject as `other`.
pub fn Subject.shares_device(self, other: Subject) -> Bool {
  @devices.any((key, _) => other.devices.has(key))
    or @device_numbers.any(number => other.terms.has(number))
    or @terms.any(term => other.device_numbers.has(term))
}

// Whether the two are plainly about different things: other devices, or other kinds of thing.
pub fn Subject.differs_from(self, other: Subject) -> Bool {
  if not @devices.is_empty() and not other.devices.is_empty() { return not @shares_device(other) }
  not @kinds.is_empty() and not other.kinds.is_empty() and not @kinds.has_any(other.kinds)
}
