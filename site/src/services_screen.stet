// Where an editor adds services.
import ../../src/services
import ./layout { Layout }

view ServicesScreen() at "/services" in Layout {
  live all_services = await Server.services.list()

  <title>"Services"</title>
  <header>
    <hgroup>
      <h1>"Services"</h1>
      <p>"Only a service's own staff can report on its options."</p>
    </hgroup>
    <NewServiceForm/>
  </header>
  if @all_services.is_empty() {
    <p class="empty">"There are no services yet. Add one, such as Parking or Housing."</p>
  }
  for service in @all_services { <h2>{service.name}</h2> }
}

view NewServiceForm() {
  <form
    class="row"
    on.submit={
      _ = await Server.services.add(form)
      form.reset()
    }
  >
    <div><input name="name" aria-label="New service" placeholder="New service" required/></div>
    <button class="primary">"Add service"</button>
  </form>
}
