// What an editor writes about a task and its steps. A form shows the message after each `where`.
import ./channels { Channel }

pub type Title = Text
  where not it.is_blank() and it.char_count() <= 100, "Enter a title of up to 100 characters."

pub type Paragraph = Text where it.char_count() <= 500, "Keep this to 500 characters."

pub type Contact = Text
  where not it.is_blank() and it.char_count() <= 500, "Fill this in, with up to 500 characters."

pub data TaskDetails { title: Title, summary: Paragraph = "" }

// How to reach one option. `contact` is a web address, a phone number or a street address.
// `hours` is only a note. An option with no timetable is always open.
pub data Offer { contact: Contact, hours: Paragraph = "", timetable_id: Text? = none }

// A channel is none if the step can't be done that way. Saved steps have to pass the `where` too,
// so the rest of the test for a new web address is in src/tasks.stet.
pub data StepDetails {
  title: Title,
  guidance: Paragraph = "",
  online: Offer? = none,
  phone: Offer? = none,
  counter: Offer? = none,
}
  where online is not none or phone is not none or counter is not none,
    "Choose at least one way to do this step.",
    online?.contact.lower_ascii().starts_with("https://") != false,
    "Start the web address with https://."

pub data Step { key id: Text, details: StepDetails }

pub fn StepDetails.offer(self, channel: Channel) -> Offer? {
  // The claims about routes rest on this, and wouldn't notice a mistake in it.
  claim if channel is :online { result == @online }
  claim if channel is :phone { result == @phone }
  claim if channel is :counter { result == @counter }

  match channel {
    :online => @online
    :phone => @phone
    :counter => @counter
  }
}

pub fn StepDetails.timetable_ids(self) -> List<Text> {
  Channel.all.filter_map(channel => @offer(channel)?.timetable_id)
}
