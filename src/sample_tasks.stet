// A made-up town on a bad day, for trying the app.
import time { TimeOfDay }
import ../share/catalog { Offer, StepDetails, TaskDetails }
import ../share/channels { Channel }
import ../share/timetables { Period, Timetable, Weekday }
import ./state { Name }

pub data SampleService { name: Name, tasks: List<SampleTask> }
pub data SampleTask { details: TaskDetails, steps: List<SampleStep> }

// Each outage is a channel and a note. The step's other options are working.
pub data SampleStep { details: StepDetails, outages: List<(Channel, Text)> = [] }

pub fn services() -> List<SampleService> { [parking(), records(), housing()] }

// Each service has both of these, for all of its options on that channel.
pub fn timetables() -> List<(Channel, Timetable)> {
  [
    (:phone, on_weekdays("Helpline", "08:00", "18:00")),
    (:counter, on_weekdays("Counter", "09:00", "16:30")),
  ]
}

fn on_weekdays(name: Str, from: Str, to: Str) -> Timetable {
  (some(start), some(end)) =
    (TimeOfDay.parse(from), TimeOfDay.parse(to)) else panic("those are times")
  periods = List.filled_by(5, id => Period { id, weekday: Weekday.all[id], start, end })
  Timetable { name, periods }
}

fn parking() -> SampleService {
  office = Office {
    path: "parking",
    phone: "(202) 555-0141",
    address: "City Hall, 1 Market Square, window 4",
  }

  card_outage: Text = "Our card payment provider is down."
  renew = task("Renew a parking permit", "Keep your resident's permit for another year.", [
    office.step(
      "Confirm your address",
      "Have a recent utility bill or your lease to hand.",
      Channel.all,
    ),
    office.step("Check your vehicle details", "You'll need your license plate number.", [
      :online, :counter,
    ]),
    office.step("Pay the fee", "It costs $45 a year.", Channel.all).down(:online, card_outage),
    office.step("Order your permit", "It's valid as soon as you have an order number.", [
      :online, :phone,
    ]),
  ])
  fine = task("Pay a parking ticket", "Pay within 14 days to get the lower rate.", [
    office.step("Find your ticket", "Its number is in the top right corner.", Channel.all),
    office.step("Pay the fine", "", Channel.all).down(:online, card_outage),
  ])

  SampleService { name: "Parking", tasks: [renew, fine] }
}

fn records() -> SampleService {
  office = Office {
    path: "records",
    phone: "(202) 555-0172",
    address: "Records Office, 18 Mill Street",
  }

  certificate = task(
    "Order a birth certificate",
    "Get a certified copy for yourself or your child.",
    [
      office.step("Find the record", "You'll need the full name and date of birth.", Channel.all),
      office.step("Prove who you are", "Use a passport or a driver's license.", [:online, :counter])
        .down(:online, "The identity check is rejecting valid documents.")
        .down(:counter, "The office is closed after a water leak."),
      office.step("Pay for your copies", "Each copy costs $15.", Channel.all)
        .down(:counter, "The office is closed after a water leak."),
    ],
  )
  address = task("Change your address", "Tell every city service at once that you've moved.", [
    office.step("Give your new address", "", [:online, :phone]),
    office.step("Confirm the change", "Use the code that we send to your phone.", [
      :online, :phone,
    ]),
  ])

  SampleService { name: "Records", tasks: [certificate, address] }
}

fn housing() -> SampleService {
  office = Office {
    path: "housing",
    phone: "(202) 555-0118",
    address: "Housing Center, 52 Canal Road",
  }

  rent = task(
    "Apply for help with rent",
    "For tenants on a low income, or behind with their rent.",
    [
      office.step("Check that you qualify", "This takes about five minutes.", Channel.all),
      office.step("Fill in the application", "List everyone who lives with you.", Channel.all),
      office.step("Show proof of income", "Use your last three pay stubs.", [:online, :counter])
        .down(:online, "Uploads are failing."),
      office.step("Book an interview", "", [:online, :phone])
        .down(:online, "The booking calendar won't load."),
    ],
  )
  repair = task("Request a repair", "For homes that are rented from the city.", [
    office.step("Describe the problem", "Say which room it's in, and when it began.", Channel.all),
    office.step("Choose a time for the visit", "An adult has to be at home.", Channel.all),
  ])

  SampleService { name: "Housing", tasks: [rent, repair] }
}

fn task(title: Str, summary: Str, take steps: List<SampleStep>) -> SampleTask {
  SampleTask { details: TaskDetails { title, summary }, steps }
}

data Office { path: Text, phone: Text, address: Text }

fn Office.step(self, title: Str, guidance: Str, channels: [Channel]) -> SampleStep {
  website = Offer { contact: "https://city.example/{@path}" }
  helpline = Offer { contact: @phone }
  window = Offer { contact: @address }
  details = StepDetails {
    title,
    guidance,
    online: if channels.has(:online) { website } else { none },
    phone: if channels.has(:phone) { helpline } else { none },
    counter: if channels.has(:counter) { window } else { none },
  }

  SampleStep { details }
}

fn SampleStep.down(self, channel: Channel, note: Text) -> SampleStep {
  SampleStep { ..self, outages: @outages + [(channel, note)] }
}
