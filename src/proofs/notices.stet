// Lemmas on what new notices add to a channel.
part of channels

// The last word is one of the new notices about the test, or else what it was before.
pub proof fn last_word_is_new_or_kept(
  before: Channels,
  after: Channels,
  channel: Channel,
  test: Name,
) {
  require before.is_valid(), after.extends(before)

  spec has_news = any notice: Notice {
    after.has_new(before, channel, notice) and notice.subject() == test
  }

  claim if has_news {
    after.last_word(channel, test) is some(last)
      and after.has_new(before, channel, last)
      and last.subject() == test
  } else {
    after.last_word(channel, test) == before.last_word(channel, test)
  }

  last_among_is_new_or_kept(before, after, channel, test, after.latest(channel))
}

proof fn last_among_is_new_or_kept(
  before: Channels,
  after: Channels,
  channel: Channel,
  test: Name,
  count: Int,
) {
  require before.is_valid(), after.extends(before), 0 <= count <= after.latest(channel)
  decreases count

  spec has_news = any at: Int {
    before.latest(channel) < at <= count
      and after.notices.row((channel, at)) is some(notice)
      and notice.subject() == test
  }

  claim if has_news {
    after.last_among(channel, test, count) is some(last)
      and after.has_new(before, channel, last)
      and last.subject() == test
  } else {
    after.last_among(channel, test, count)
      == before.last_among(channel, test, min(count, before.latest(channel)))
  }

  if count > 0 {
    last_among_is_new_or_kept(before, after, channel, test, count - 1)
  }
}

pub proof fn new_notices_add_up(first: Channels, second: Channels, third: Channels) {
  require second.extends(first), third.extends(second)
  claim third.extends(first)
  claim every channel: Channel, notice: Notice {
    third.has_new(first, channel, notice)
      == (second.has_new(first, channel, notice) or third.has_new(second, channel, notice))
  }
}
