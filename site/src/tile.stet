// One option at the desk, as a tile that staff can select.
import ../../share/findings { SeenOption }
import ../../share/hours { Hours }
import ../../share/option_id { OptionId }
import ../../share/status { OptionStatus, StepStatus, TaskStatus }
import ./hours_parts { OptionHours }
import ./status_parts { ChannelTag, OptionState }

// A selected tile is kept as it was when it was selected, so the server can tell if a colleague has
// reported on it since, or an editor has changed its address or number.
pub data Tile { option: OptionId, label: Text, status: OptionStatus }

pub fn Tile.new(shown: TaskStatus, step: StepStatus, status: OptionStatus) -> Tile {
  claim result.status == status

  Tile {
    option: OptionId { task_id: shown.id, step_id: step.id, channel: status.channel },
    label: "{shown.title}: {step.title} {status.channel.phrase}",
    status,
  }
}

pub fn tiles_of(shown: TaskStatus) -> List<Tile> {
  shown.steps.flat_map(step => step.options.map(option => Tile(shown, step, option)))
}

// What's sent with a report on it.
pub fn Tile.seen(self) -> SeenOption {
  claim result.revision == @status.revision and result.stamp == @status.stamp
  claim result.contact == @status.offer.contact

  OptionId { task_id, step_id, channel } = @option
  OptionStatus { offer, revision, stamp, .. } = @status
  SeenOption { task_id, step_id, channel, contact: offer.contact, revision, stamp }
}

// No two steps share an id, even in different tasks.
pub fn Tile.is_same_option(self, other: Tile) -> Bool {
  @option.step_id == other.option.step_id and @option.channel == other.option.channel
}

pub view OptionTile(tile: Tile, hours: Hours, edit selected: List<Tile>) {
  live channel = tile.option.channel
  live closed_note = if hours.of(tile.status.offer)?.opens is none { "" } else { ", closed now" }
  live position = @selected.find_where(it => it.is_same_option(tile))

  <label class="tile for-{@channel.name} is-{tile.status.condition().name}">
    <input
      type="checkbox"
      aria-label={tile.label}
      aria-description="{tile.status.offer.contact}, {tile.status.condition().label}{@closed_note}"
      checked={@position is not none}
      on.change={
        if @position is some(at) { _ = @selected.remove(at) } else { @selected.push(tile) }
      }
    />
    <span>
      <ChannelTag channel={@channel}/>
      <span class="contact">{tile.status.offer.contact}</span>
      <OptionState option={tile.status}/>
      <OptionHours offer={tile.status.offer} hours={hours}/>
    </span>
  </label>
}
