// The small pieces that show channels and their state in the same way on every screen.
import icons { Icon }
import locale
import widgets/relative_time { RelativeTime }
import ../../share/channels { Channel }
import ../../share/hours { Hours }
import ../../share/status { OptionStatus, Standing }
import ./hours_parts { OptionHours }

pub view ChannelIcon(channel: Channel) {
  match channel {
    :online => <Icon name={icons.laptop}/>
    :phone => <Icon name={icons.phone}/>
    :counter => <Icon name={icons.landmark}/>
  }
}

pub view ChannelTag(channel: Channel) {
  <span class="channel-tag via-{channel.name}">
    <ChannelIcon channel={channel}/>{channel.label}
  </span>
}

pub view StandingBadge(standing: Standing) {
  <span class="badge {standing.tone}">{standing.label}</span>
}

// Whether an option works, with what staff said about it and when.
pub view OptionState(option: OptionStatus) {
  live condition = option.condition()

  <span class="option-state">
    <span class="status {@condition.tone}">{@condition.label}</span>
    if option.outage() is some(outage) {
      if not outage.note.is_blank() { <span class="outage-note">{outage.note}</span> }
      if outage.back_by is some(back_by) { <Estimate back_by={back_by}/> }
    }
    if option.report is some(report) {
      <small>"Reported " <RelativeTime at={report.at} is_past={true}/></small>
    }
  </span>
}

pub view Estimate(back_by: Moment) {
  var now = Clock.now()

  task keep_time {
    loop {
      await sleep(30s)
      @now = Clock.now()
    }
  }

  if @now < back_by {
    <small class="estimate">"Expected back {locale.date_time(back_by)} ({device_zone()})"</small>
  } else {
    <small class="estimate">"Taking longer than expected"</small>
  }
}

// Estimates go by the device's zone, which may not be the one that opening hours are in.
pub fn device_zone() -> Text {
  if locale.zone_name() is some(name) { "{name} time" } else { "this device's time" }
}

// Each of a step's options, side by side.
pub view OptionList(options: [OptionStatus], hours: read Hours? = none) {
  <ul class="option-list">
    for option in options {
      <li class="is-{option.condition().name}">
        <ChannelTag channel={option.channel}/>
        <div>{option.offer.contact}</div>
        <OptionState option={option}/>
        if hours is some(known) { <OptionHours offer={option.offer} hours={known}/> }
      </li>
    }
  </ul>
}
