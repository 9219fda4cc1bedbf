// Every notice that has been posted. Each channel numbers its own from 1 and keeps them all, so a
// subscriber can always carry on from the last one that it saw.
import server/store
import ./names { ChangeNumber, Name }
import ./share { Share }

// A squad's channel has the squad's name.
pub type Channel = Text

pub const unreliable_channel: Channel = "#unreliable"

pub type Notice =
  | suspect(test: Name, share: Share)
  | cleared(test: Name)
  | unreliable(test: Name, pass: ChangeNumber, failure: ChangeNumber)

pub fn Notice.line(self) -> Text {
  match self {
    :suspect(test, share) => {
      listed = share.earliest.map(number => "{number}").join(",")
      unlisted = share.count - share.earliest.size
      "SUSPECT {test} changes={listed}" + if unlisted > 0 { " more={unlisted}" } else { "" }
    }
    :cleared(test) => "CLEARED {test}"
    :unreliable(test, pass, failure) => "UNRELIABLE {test} pass={pass} fail={failure}"
  }
}

pub type Channels {
  latest_positions: store.Table<Channel, Int> = store.Table(),
  notices: store.Table<(Channel, Int), Notice, store.OnDisk> = store.Table(),
}

pub Channels is store.Tables { may edit }

pub fn Channels.new() -> Channels { Channels {} }

// Returns the position of the channel's latest notice, or 0 if it has had none.
pub fn Channels.latest(self, channel: Channel) -> Int { @latest_positions.get(channel) else 0 }

pub fn Channels.post(edit self, channel: Channel, take notice: Notice) {
  claim @extends(old self)
  claim every test: Name, is_suspected: Bool {
    if (old notice).says(test, is_suspected) {
      @says_after(channel, (old self).latest(channel), test, is_suspected)
    }
  }

  position = @latest(channel) + 1
  @notices.insert((channel, position), notice)
  @latest_positions.put(channel, position)
}

// Returns the notices from `position + 1` on, stopping at `limit` of them.
pub fn Channels.after(self, channel: Channel, position: Int, limit: Int) -> List<Notice> {
  @notices.all().under(channel).after((channel, position)).limit(limit).values()
}

// ## What the claims mean

// Whether the notice says that its squad is suspected for the test, or else that it's cleared.
pub spec fn Notice.says(self, test: Name, is_suspected: Bool) -> Bool {
  match self {
    :suspect(subject, _) => subject == test and is_suspected
    :cleared(subject) => subject == test and not is_suspected
    :unreliable(_, _, _) => false
  }
}

// Whether a subscriber who has read up to `position` has such a notice still to come.
pub spec fn Channels.says_after(
  self,
  channel: Channel,
  position: Int,
  test: Name,
  is_suspected: Bool,
) -> Bool {
  any at: Int {
    position < at <= @latest(channel)
      and @notices.row((channel, at)) is some(notice)
      and notice.says(test, is_suspected)
  }
}

// Whether the only difference from `earlier` is that notices have been added.
pub spec fn Channels.extends(self, earlier: Channels) -> Bool {
  (every channel: Channel { @latest(channel) >= earlier.latest(channel) })
    and every channel: Channel, at: Int {
      if at <= earlier.latest(channel) {
        identical(@notices.row((channel, at)), earlier.notices.row((channel, at)))
      }
    }
}
