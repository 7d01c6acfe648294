import test_tabs { css }
import server/scenarios
import ./account { signed_in }
import ./main { play }

test "an editor adds bureaus and renames one, but can't repeat a name" with scenarios, test_tabs {
  play(() => {
    tab = signed_in("admin").open_tab("/bureaus")
    expect tab.has_text(css(".empty"), "There are no bureaus yet.")
    for name in ["Patna", "Gya", " patna"] {
      tab.click("New bureau")
      tab.type("Name", name)
      tab.click("Add bureau")
    }

    expect tab.is_visible("There's already a bureau with that name.")
    tab.click("Cancel")
    tab.click("Rename Gya")
    tab.type("Name", "Gaya")
    tab.click("Save")
    expect tab.texts(css("article h2")) == ["Gaya", "Patna"]
  })
}
