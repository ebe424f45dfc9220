// Cancel closes a dialog, and nothing that was typed in it is saved.
import test_tabs { css }
import server/scenarios
import ./helpers { SmallContest, small_contest, stage_of }
import ./main { play }
import ./problems

with scenarios, test_tabs

test "Cancel renames nothing, and the dialog has the saved text when it's opened again" {
  play(() => {
    SmallContest { tess, ann_id, party, id, .. } = small_contest()
    hands = tess.send(Server.problems.one(party)).family_id
    for (address, button, field, saved) in [
      ("/contests/{id}", "Edit", "Title", "Autumn"),
      ("/students/{ann_id}", "Rename", "Name", "ann"),
      ("/families/{hands}", "Rename", "Name", "Handshakes"),
    ] {
      tab = tess.open_tab(address)
      tab.click(button)
      tab.type(field, "Something else")
      tab.click("Cancel")
      expect tab.count(css("dialog")) == 0
      tab.click(button)
      expect tab.value(field) == saved
      expect tess.open_tab(address).texts(css("h1")) == [saved]
    }
  })
}

test "Cancel leaves a contest planned" {
  play(() => {
    SmallContest { tess, id, .. } = small_contest()
    tab = tess.open_tab("/contests/{id}")
    tab.click("Start")
    tab.type("Minutes", "30")
    tab.click("Cancel")
    expect tab.count(css("dialog")) == 0 and stage_of(tess, id) is :planned
  })
}
