import test_tabs { css }
import server/scenarios
import ./account { signed_in }
import ./main { play }
import ./people { invited }

with scenarios

test "an editor adds services, which are listed by name and can't share one" with test_tabs {
  play(() => {
    tab = signed_in("editor").open_tab("/services")
    for name in ["Parking", "housing", " PARKING"] {
      tab.type("New service", name)
      tab.click("Add service")
    }

    expect tab.is_visible("There's already a service with that name.")
    expect tab.texts(css("main h2")) == ["housing", "Parking"]
  })
}

test "staff can't add a service" {
  play(() => {
    (ann, _) = invited("ann")
    expect ann.send(Server.services.add("Parking")) fails e and e.kind is :forbidden
  })
}
