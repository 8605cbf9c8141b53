import test_tabs { css }
import server/scenarios { TestClient }
import ./account { signed_in }
import ./main { play }
import ./people { invited }
import ./services

// Returns the editor who loaded it.
pub fn load_sample() -> TestClient {
  editor = signed_in("editor")
  editor.send(Server.sample.load())
  editor
}

test "an editor loads the sample into an empty portal, and only once" with scenarios, test_tabs {
  play(() => {
    tab = signed_in("editor").open_tab("/desk")
    tab.click("Go to the overview")
    tab.click("Load sample tasks")
    tab.click("Publish the sample")
    expect tab.texts(css(".stats dd")) == ["6", "1", "7", "0"]
    expect tab.texts(css(".blocked h4")) == ["Stuck at “Prove who you are”"]
    expect load_sample() fails e and e.message.contains("while there are no services")
  })
}

test "the sample isn't loaded if the editor cancels" with scenarios, test_tabs {
  play(() => {
    editor = signed_in("editor")
    tab = editor.open_tab("/editor")
    tab.click("Load sample tasks")
    expect editor.send(Server.services.list()).is_empty()
    expect tab.has_text(css("dialog"), "The public will see made-up numbers and outages")
    tab.click("Cancel")
    expect editor.send(Server.services.list()).is_empty()
  })
}

test "staff can't load the sample" with scenarios {
  play(() => {
    expect invited("ann").0.send(Server.sample.load()) fails e and e.kind is :forbidden
  })
}
