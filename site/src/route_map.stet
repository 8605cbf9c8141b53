// A task drawn as a metro map. Each channel has a lane, each option is a stop, and the route is a
// line through the stops that it uses. What to do at each step is written beside its stops.
import icons { Icon }
import unicode
import widgets/relative_time { RelativeTime }
import ../../share/channels { Channel }
import ../../share/hours { Hours, SiteTime, Slot }
import ../../share/hours_text
import ../../share/status { OptionStatus, StepStatus }
import ./hours_parts { Closed, WeeklyHours }
import ./status_parts { ChannelIcon, ChannelTag, OptionState }

// `route` and `slots` are empty if there's no route.
pub view RouteMap(
  steps: [StepStatus],
  route: [Channel],
  slots: [Slot],
  hours: Hours,
  ruled_out: [Channel],
) {
  <ol class="route-map">
    for i, step in steps {
      previous = if i > 0 { route.get(i - 1) } else { none }
      <li>
        if previous is some(from) and route.get(i) is some(to) and from != to {
          <Switch from={from} to={to}/>
        }
        if slots.get(i)?.from is some(at) and slots.get(i - 1)?.from != at {
          <Wait until={at} channel={route[i]} today={hours.today}/>
        }
        <div class="lanes" aria-hidden="true">
          for channel in Channel.all {
            <div class="lane via-{channel.name}" class.taken={route.get(i) == channel}>
              if step.option(channel) is some(option) {
                <Stop option={option} is_ruled_out={ruled_out.has(channel)}/>
              }
            </div>
          }
        </div>
        <Directions
          number={i + 1}
          step={step}
          chosen={route.get(i)}
          slot={slots.get(i)}
          hours={hours}
          ruled_out={ruled_out}
        />
      </li>
    }
  </ol>
}

view Switch(from: Channel, to: Channel) {
  // Each lane is 2 units wide, and the line runs down its middle.
  live start = 2 * Int(from) + 1
  live end = 2 * Int(to) + 1

  <svg class="bend" viewBox="0 0 6 2" preserveAspectRatio="none" aria-hidden="true">
    <path d="M {@start} 0 C {@start} 1.4 {@end} 0.6 {@end} 2"/>
  </svg>
  <p class="switch"><Icon name={icons.shuffle}/>"Switch, and continue {to.phrase}"</p>
}

view Wait(until: SiteTime, channel: Channel, today: Int) {
  <div class="lanes" aria-hidden="true">
    for lane in Channel.all {
      <div class="lane via-{lane.name}" class.waiting={lane == channel}></div>
    }
  </div>
  <p class="wait">
    <Icon name={icons.clock}/>"Wait {hours_text.until(until.reading, today)}"
  </p>
}

view Stop(option: OptionStatus, is_ruled_out: Bool) {
  <span class="stop is-{option.condition().name}" class.ruled-out={is_ruled_out}>
    <ChannelIcon channel={option.channel}/>
  </span>
}

view Directions(
  number: Int,
  step: StepStatus,
  chosen: Channel?,
  slot: Slot?,
  hours: Hours,
  ruled_out: [Channel],
) {
  <div class="directions">
    <h3>"{number}. {step.title}"</h3>
    if not step.guidance.is_blank() { <p class="muted guidance">{step.guidance}</p> }
    for option in step.options if option.channel == chosen {
      <WayIn option={option} slot={slot} hours={hours}/>
    }
    for option in step.options if option.channel != chosen {
      <div class="other-option">
        <ChannelTag channel={option.channel}/>
        opens = if option.condition() is :working { hours.of(option.offer)?.opens } else { none }
        if opens is some(at) { <Closed opens={at} today={hours.today}/> }
        if ruled_out.has(option.channel) {
          <span class="muted">"You ruled this out"</span>
        } else if option.condition() is :working {
          if opens is none { <span class="status success">"Working"</span> }
          <Contact option={option}/>
          if not option.offer.hours.is_blank() { <span class="muted">{option.offer.hours}</span> }
        } else {
          <OptionState option={option}/>
        }
        <OpeningHours option={option} hours={hours}/>
      </div>
    }
  </div>
}

view WayIn(option: OptionStatus, slot: Slot?, hours: Hours) {
  <div class="way-in via-{option.channel.name}">
    <strong>
      "Do this {option.channel.phrase}"
      if slot is some(when) {
        " " <span class="when">{hours_text.slot(when, hours.today)}</span>
      }
    </strong>
    <Contact option={option}/>
    // It may open before the step's own time, and a second time here would be confusing.
    if hours.of(option.offer)?.opens is not none { <span class="status closed">"Closed now"</span> }
    <small>
      if not option.offer.hours.is_blank() { "{option.offer.hours} · " }
      if option.report is some(report) {
        "Confirmed working " <RelativeTime at={report.at} is_past={true}/>
      }
    </small>
    <OpeningHours option={option} hours={hours}/>
  </div>
}

view OpeningHours(option: OptionStatus, hours: Hours) {
  if hours.of(option.offer) is some(status) {
    <details class="opening-hours">
      <summary>"Opening hours"</summary>
      <WeeklyHours timetable={status.timetable} today={hours.today}/>
    </details>
  }
}

view Contact(option: OptionStatus) {
  if link_to(option) is some(href) {
    <a class="contact" href={href} rel="external noreferrer">{option.offer.contact}</a>
  } else {
    <span class="contact">{option.offer.contact}</span>
  }
}

fn link_to(option: OptionStatus) -> Href? {
  match option.channel {
    :online => safe_href(option.offer.contact)
    :phone if ends_in_remark(option.offer.contact) => none
    :phone => Href.tel(option.offer.contact)
    :counter => none
  }
}

// A link would dial its digits too, as in "555 0100 (9-5)". A copied number may end in unseen
// marks.
fn ends_in_remark(number: Str) -> Bool {
  number.chars.list().last_where(c => not is_unseen(c)) == ')'
}

fn is_unseen(c: Char) -> Bool {
  unicode.is_default_ignorable(c) or unicode.trim("{c}").is_empty()
}
