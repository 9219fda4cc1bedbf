// The last brief of each squad. Only this module can change that, and it posts a notice to the
// squad's quiet channel whenever it does.
import server/store
import ./brief { Brief }
import ./channels { brief_channel, Channels }
import ./names { Name }

pub type Briefs { sent: store.Table<Name, Brief> = store.Table() }

pub Briefs is store.Tables { may edit }

pub fn Briefs.new() -> Briefs { Briefs {} }

// Every squad begins with an empty brief, which isn't sent.
pub fn Briefs.last(self, squad: Name) -> Brief { @sent.get(squad) else Brief {} }

// Sends the brief, unless it's the same as the squad's last.
pub fn Briefs.update(edit self, edit channels: Channels, squad: Name, brief: Brief) {
  claim every other: Name {
    @last(other) == if other == squad { brief } else { (old self).last(other) }
  }

  claim @has_sent(old self, channels, old channels) and channels.has_only_briefed(old channels)
  claim if (old channels).is_valid() and (old self).match_channels(old channels) {
    @match_channels(channels)
  }

  if brief == @last(squad) { return }
  @sent.put(squad, brief)
  channels.post(brief_channel(squad), :brief(brief))
}

// ## What the claims mean

// Whether each squad has been sent one brief since `earlier` if its last is different now, and
// none otherwise.
pub spec fn Briefs.has_sent(
  self,
  earlier: Briefs,
  channels: Channels,
  earlier_channels: Channels,
) -> Bool {
  every squad: Name {
    channels.latest(brief_channel(squad))
      == earlier_channels.latest(brief_channel(squad))
        + if @last(squad) == earlier.last(squad) { 0 } else { 1 }
  }
}

pub spec fn Briefs.match_channels(self, channels: Channels) -> Bool {
  every squad: Name { channels.ends_in(brief_channel(squad), @last(squad)) }
}
