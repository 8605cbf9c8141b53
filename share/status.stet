// A task as the screens show it, with the latest report on each of its options.
import ./catalog { Offer }
import ./channels { Channel }
import ./findings { Finding, Outage, Report }

pub table Condition | label: Str      | tone: Literal {
  working           | "Working"       | "success"
  broken            | "Not working"   | "danger"
  unconfirmed       | "Not confirmed" | "warning"
}

// How a task is doing for someone who can use any channel, with the worst first.
pub table Standing | label: Str         | tone: Literal {
  blocked          | "No working route" | "danger"
  disrupted        | "Some outages"     | "warning"
  clear            | "No outages"       | "success"
  draft            | "Draft"            | "muted"
}

// `report` is none if there's been none that stands, or if the latest confirmed another address or
// number. `revision` is how many reports and undos the option has had, and `stamp` names the
// latest.
pub data OptionStatus {
  key channel: Channel,
  offer: Offer,
  report: Report?,
  revision: Int,
  stamp: Text,
}

pub data StepStatus { key id: Text, title: Text, guidance: Text, options: List<OptionStatus> }

pub data TaskStatus {
  key id: Text,
  title: Text,
  summary: Text,
  service_name: Text,
  is_published: Bool,
  steps: List<StepStatus>,
}

pub fn OptionStatus.condition(self) -> Condition {
  claim (result is :working) == (@report?.finding == :working)
  claim (result is :unconfirmed) == (@report is none)

  Condition.of(@report?.finding)
}

pub fn Condition.of(finding: Finding?) -> Condition {
  match finding {
    some(:working) => :working
    some(:broken(_)) => :broken
    none => :unconfirmed
  }
}

pub fn OptionStatus.outage(self) -> Outage? {
  if @report?.finding is some(:broken(outage)) { outage } else { none }
}

pub fn StepStatus.option(self, channel: Channel) -> OptionStatus? {
  @options.first_where(option => option.channel == channel)
}

pub fn StepStatus.working_channels(self) -> List<Channel> {
  claim every channel: Channel {
    result.has(channel)
      == any it in @options { it.channel == channel and it.report?.finding == :working }
  }

  @options.filter(option => option.condition() is :working).map(option => option.channel)
}

pub fn TaskStatus.count(self, condition: Condition) -> Int {
  @steps.sum(step => step.options.count(option => option.condition() == condition))
}

// The steps that someone who has ruled out these channels can't do.
pub fn TaskStatus.blocked_steps(self, ruled_out: [Channel]) -> List<StepStatus> {
  claim result == @steps.filter(step => is_stuck(step, ruled_out))

  @steps.filter(step => step.working_channels().all(channel => ruled_out.has(channel)))
}

pub spec fn is_stuck(step: StepStatus, ruled_out: [Channel]) -> Bool {
  every option in step.options {
    option.report?.finding != :working or ruled_out.has(option.channel)
  }
}

pub fn TaskStatus.standing(self) -> Standing {
  claim (result is :draft) != @is_published
  claim (result is :blocked) == (@is_published and any step in @steps { is_stuck(step, []) })
  claim if result is :disrupted | :clear {
    (result is :disrupted) == any step in @steps {
      any option in step.options { option.report?.finding is some(:broken(_)) }
    }
  }

  if not @is_published { return :draft }
  if not @blocked_steps([]).is_empty() { return :blocked }
  if @count(:broken) > 0 { :disrupted } else { :clear }
}
