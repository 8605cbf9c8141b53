// A task as the screens show it, with the latest report on each of its options.
import ./catalog { Offer }
import ./channels { Channel }
import ./findings { Outage, Report }

pub table Condition | label: Str      | tone: Literal {
  working           | "Working"       | "success"
  broken            | "Not working"   | "danger"
  unconfirmed       | "Not confirmed" | "warning"
}

// How a task is doing for someone who can use any channel, with the worst first.
pub table Standing | label: Str         | tone: Literal {
  blocked          | "No working route" | "danger"
  disrupted        | "Some outages"     | "warning"
  clear            | "No outages"       | "success"
  draft            | "Draft"            | "muted"
}

pub data OptionStatus { key channel: Channel, offer: Offer, report: Report? }
pub data StepStatus { key id: Text, title: Text, guidance: Text, options: List<OptionStatus> }

pub data TaskStatus {
  key id: Text,
  title: Text,
  summary: Text,
  service_name: Text,
  is_published: Bool,
  steps: List<StepStatus>,
}

pub fn OptionStatus.condition(self) -> Condition {
  match @report?.finding {
    some(:working) => :working
    some(:broken(_)) => :broken
    none => :unconfirmed
  }
}

pub fn OptionStatus.outage(self) -> Outage? {
  if @report?.finding is some(:broken(outage)) { outage } else { none }
}

pub fn StepStatus.option(self, channel: Channel) -> OptionStatus? {
  @options.first_where(option => option.channel == channel)
}

pub fn StepStatus.working_channels(self) -> List<Channel> {
  @options.filter(option => option.condition() is :working).map(option => option.channel)
}

pub fn TaskStatus.count(self, condition: Condition) -> Int {
  @steps.sum(step => step.options.count(option => option.condition() == condition))
}

// The steps that someone who has ruled out these channels can't do.
pub fn TaskStatus.blocked_steps(self, ruled_out: [Channel]) -> List<StepStatus> {
  @steps.filter(step => step.working_channels().all(channel => ruled_out.has(channel)))
}

pub fn TaskStatus.standing(self) -> Standing {
  if not @is_published { return :draft }
  if not @blocked_steps([]).is_empty() { return :blocked }
  if @count(:broken) > 0 { :disrupted } else { :clear }
}
