// Every notice that has been posted. Each channel numbers its own from 1 and keeps them all, so a
// subscriber can always carry on from the last one that it saw.
part proofs/notices

import server/store
import ./brief { Brief }
import ./names { ChangeNumber, Name }
import ./share { Share }

// A squad's channel has the squad's name.
pub type Channel = Text

pub const unreliable_channel: Channel = "#unreliable"

pub const brief_prefix = "#brief:"

pub fn brief_channel(squad: Name) -> Channel {
  claim is_for_briefs(result) and result.bytes[brief_prefix.size..] == squad.bytes

  "{brief_prefix}{squad}"
}

pub type Notice =
  | suspect(test: Name, share: Share)
  | cleared(test: Name)
  | unreliable(test: Name, pass: ChangeNumber, failure: ChangeNumber)
  | brief(Brief)

pub fn Notice.line(self) -> Text {
  match self {
    :suspect(test, share) => {
      listed = share.earliest.map(number => "{number}").join(",")
      unlisted = share.count - share.earliest.size
      "SUSPECT {test} changes={listed}" + if unlisted > 0 { " more={unlisted}" } else { "" }
    }
    :cleared(test) => "CLEARED {test}"
    :unreliable(test, pass, failure) => "UNRELIABLE {test} pass={pass} fail={failure}"
    :brief(brief) => brief.line()
  }
}

pub type Channels {
  latest_positions: store.Table<Channel, Int> = store.Table(),
  notices: store.Table<(Channel, Int), Notice, store.OnDisk> = store.Table(),
}

pub Channels is store.Tables { may edit }

pub fn Channels.new() -> Channels { Channels {} }

// Returns the position of the channel's latest notice, or 0 if it has had none.
pub fn Channels.latest(self, channel: Channel) -> Int { @latest_positions.get(channel) else 0 }

pub fn Channels.post(edit self, channel: Channel, take notice: Notice) {
  claim @has_posted(old self, channel, old notice)
  claim @latest(channel) == (old self).latest(channel) + 1
  claim if (old notice) is :brief(brief) and (old self).latest(channel) >= 0 {
    @ends_in(channel, brief)
  }

  position = @latest(channel) + 1
  @notices.insert((channel, position), notice)
  @latest_positions.put(channel, position)
}

// Returns the notices from `position + 1` on, stopping at `limit` of them.
pub fn Channels.after(self, channel: Channel, position: Int, limit: Int) -> List<Notice> {
  // A subscriber that counts them off from its position skips none, and gets none twice.
  spec is_known = @is_valid() and 0 <= position <= @latest(channel)
  claim if is_known {
    result.size == min(max(limit, 0), @latest(channel) - position)
      and @holds(channel, position, result)
  }

  var found = List<Notice>()
  for row in @notices.all().under(channel).after((channel, position)) {
    invariant found.size <= max(limit, 0)
    invariant if is_known { @holds(channel, position, found) }
    invariant every at: Int {
      if is_known {
        _rest.rows_left().has((channel, at)) == (position + found.size < at <= @latest(channel))
      }
    }

    invariant if is_known and position + found.size < @latest(channel) {
      _rest.rows_left().has((channel, position + found.size + 1))
    }

    if found.size >= limit { break }
    found.push(row.value())
  }

  found
}

// ## What the claims mean

pub spec fn Notice.subject(self) -> Name? {
  match self {
    :suspect(test, _) | :cleared(test) | :unreliable(test, _, _) => test
    :brief(_) => none
  }
}

// Whether each channel has a notice at every position from 1 to its latest, and at no other.
pub spec fn Channels.is_valid(self) -> Bool {
  (every channel: Channel { @latest(channel) >= 0 }) and every channel: Channel, at: Int {
    (@notices.row((channel, at)) is not none) == (1 <= at <= @latest(channel))
  }
}

// Whether these are the notices that come straight after `position`.
pub spec fn Channels.holds(self, channel: Channel, position: Int, notices: [Notice]) -> Bool {
  position + notices.size <= @latest(channel) and every at: Int {
    if position < at <= position + notices.size {
      @notices.row((channel, at)) == notices[at - position - 1]
    }
  }
}

// Whether a subscriber who has read up to `position` has this notice still to come.
pub spec fn Channels.has_after(self, channel: Channel, position: Int, notice: Notice) -> Bool {
  any at: Int {
    position < at <= @latest(channel) and @notices.row((channel, at)) == notice
  }
}

pub spec fn Channels.has_new(self, earlier: Channels, channel: Channel, notice: Notice) -> Bool {
  @has_after(channel, earlier.latest(channel), notice)
}

// Whether the only difference from `earlier` is that notices have been added, with no gaps.
pub spec fn Channels.extends(self, earlier: Channels) -> Bool {
  (every channel: Channel { @latest(channel) >= earlier.latest(channel) })
    and every channel: Channel, at: Int {
      if earlier.latest(channel) < at <= @latest(channel) {
        @notices.row((channel, at)) is not none
      } else {
        identical(@notices.row((channel, at)), earlier.notices.row((channel, at)))
      }
    }
}

// Whether the only difference from `earlier` is this notice.
pub spec fn Channels.has_posted(self, earlier: Channels, channel: Channel, notice: Notice) -> Bool {
  @extends(earlier)
    and (every other: Channel { other == channel or @latest(other) == earlier.latest(other) })
    and every other: Channel, position: Int, each: Notice {
      if position <= earlier.latest(other) {
        @has_after(other, position, each)
          == (earlier.has_after(other, position, each) or (other == channel and each == notice))
      }
    }
}

pub spec fn Channels.has_reported_nothing(self, earlier: Channels) -> Bool {
  @latest(unreliable_channel) == earlier.latest(unreliable_channel)
}

pub spec fn is_for_briefs(channel: Channel) -> Bool { channel.starts_with(brief_prefix) }

pub spec fn Channels.has_briefed_nobody(self, earlier: Channels) -> Bool {
  every channel: Channel {
    if is_for_briefs(channel) { @latest(channel) == earlier.latest(channel) }
  }
}

// Whether briefs are all that has been posted since `earlier`.
pub spec fn Channels.has_only_briefed(self, earlier: Channels) -> Bool {
  @extends(earlier) and every channel: Channel {
    is_for_briefs(channel) or @latest(channel) == earlier.latest(channel)
  }
}

// Whether a subscriber who has read the whole channel is left with this brief.
pub spec fn Channels.ends_in(self, channel: Channel, brief: Brief) -> Bool {
  if @latest(channel) == 0 { return brief == Brief {} }
  @notices.row((channel, @latest(channel))) == :brief(brief)
}

// Whether no squad has been sent anything since `earlier`.
pub spec fn Channels.has_only_reported(self, earlier: Channels) -> Bool {
  @extends(earlier) and @has_briefed_nobody(earlier) and every channel: Channel, notice: Notice {
    if @has_new(earlier, channel, notice) { channel == unreliable_channel }
  }
}

// The last of the channel's first `count` notices that's about the test.
pub spec fn Channels.last_among(self, channel: Channel, test: Name, count: Int) -> Notice? {
  decreases max(count, 0)

  if not 1 <= count <= @latest(channel) { return none }
  if @notices.row((channel, count)) is some(notice) and notice.subject() == test { return notice }
  @last_among(channel, test, count - 1)
}

// What a subscriber who has read the whole channel last heard about the test.
pub spec fn Channels.last_word(self, channel: Channel, test: Name) -> Notice? {
  @last_among(channel, test, @latest(channel))
}
