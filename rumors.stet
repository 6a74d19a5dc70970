// Holds news until it can ride on a packet that you're sending anyway.

pub module

pub type Count = Int where it >= 1

pub data Settings {
  // How many times an item is sent before it retires.
  allowed_sends: Count = 8,
}

// What's being said about a subject. A higher version is newer. The payload is the whole message as
// it goes on the wire, so it should spell out the subject and the version too.
pub data News<Subject> { subject: Subject, version: u64, payload: List<u8> }

// How some news compares with the newest that had been seen about its subject.
pub type Freshness = newer | same | older

type Item { payload: List<u8>, allowed_sends: Count }

pub type Rumors<Subject: Key + Copy + Owned> {
  settings: Settings,
  // A version outlives its item, or a late echo would start the rumor all over again.
  versions: Map<Subject, u64>,
  items: Map<Subject, Item>,
}

pub fn Rumors.new(settings: Settings) -> Rumors<Subject> {
  Rumors { settings, versions: Map(), items: Map() }
}

// Returns the number of items that are waiting to be sent.
pub fn Rumors.waiting_count(self) -> Size { @items.size }

// Returns the newest version that has been seen, even if its item has retired.
pub fn Rumors.version(self, subject: Subject) -> u64? { @versions.get(subject) }

// Returns how many more times a subject's news may be sent, which is 0 if none is waiting.
pub fn Rumors.sends_left(self, subject: Subject) -> Int {
  @items.get(subject)?.allowed_sends else 0
}

pub fn Rumors.freshness(self, subject: Subject, version: u64) -> Freshness {
  newest = @version(subject) else return :newer
  if version > newest { :newer } else if version == newest { :same } else { :older }
}

// Queues news of your own. If it's newer, it replaces whatever was waiting about its subject, and
// starts afresh. Otherwise nothing changes. allowed_sends overrides the setting for this item.
pub fn Rumors.queue(
  edit self,
  take news: News<Subject>,
  allowed_sends: Count? = none,
) -> Freshness {
  freshness = @freshness(news.subject, news.version)
  if freshness != :newer { return freshness }

  News { subject, version, payload } = take news
  @versions[subject] = version
  @items[subject] = Item { payload, allowed_sends: allowed_sends else @settings.allowed_sends }
  :newer
}

// Drops all that's held about a subject, including any waiting item. Its version goes too, so wait
// until old news about it has died out, or that will be taken for new.
pub fn Rumors.forget(edit self, subject: Subject) {
  @versions.swap_remove(subject)
  @items.swap_remove(subject)
}
