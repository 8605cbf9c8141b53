// Where a visitor rules channels out. The choice is kept in the address, as in
// ?without=online-phone, so that a helper can send someone a route that suits them.
import ../../share/channels { Channel }
import ./status_parts { ChannelIcon }

pub fn ruled_out_by(without: Str) -> List<Channel> {
  Channel.all.filter(channel => without.split('-').list().has(channel.name))
}

pub fn toggled(without: Str, channel: Channel) -> Text {
  ruled_out = ruled_out_by(without)
  Channel.all.filter(it => ruled_out.has(it) != (it == channel)).map(it => it.name).join("-")
}

// These links carry the visitor's choice to the next screen.
pub fn home_link(without: Str) -> Href {
  if without.is_empty() { "/" } else { "/?without={without}" }
}

pub fn task_link(id: Str, without: Str) -> Href {
  if without.is_empty() { "/tasks/{id}" } else { "/tasks/{id}?without={without}" }
}

table refusal(channel: Channel) -> Str {
  :online  => "I can't go online"
  :phone   => "I can't use the phone"
  :counter => "I can't get to a counter"
}

pub view ChannelPicker(edit without: Text) {
  <fieldset class="channel-picker">
    <legend>"Is there a way that you can't use?"</legend>
    for channel in Channel.all {
      <label class="via-{channel.name}">
        <input
          type="checkbox"
          checked={ruled_out_by(@without).has(channel)}
          on.change={@without = toggled(@without, channel)}
        />
        {refusal(channel)}
        <ChannelIcon channel={channel}/>
      </label>
    }
  </fieldset>
}
