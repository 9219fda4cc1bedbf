// The last brief of each squad. Only this module can change that, and it posts a notice to the
// squad's quiet channel whenever it does.
import server/store
import ./brief { Brief }
import ./channels { brief_channel, Channels }
import ./names { Name }

pub type Briefs { sent: store.Table<Name, Brief> = store.Table() }

pub Briefs is store.Tables { may edit }

pub fn Briefs.new() -> Briefs { Briefs {} }

// Every squad begins with an empty brief, which isn't sent.
pub fn Briefs.last(self, squad: Name) -> Brief { @sent.get(squad) else Brief {} }

// Sends the brief, unless it's the same as the squad's last.
pub fn Briefs.update(edit self, edit channels: Channels, squad: Name, brief: Brief) {
  if brief == @last(squad) { return }
  @sent.put(squad, brief)
  channels.post(brief_channel(squad), :brief(brief))
}
