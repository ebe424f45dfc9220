import test_tabs
import server/scenarios
import ./account { joined, signed_in }
import ./main { play }

test "a new site has no families, and only teachers may look" with scenarios, test_tabs {
  play(() => {
    expect signed_in("admin").open_tab("/").is_visible("There are no families yet.")
    expect joined("ann").send(Server.families.list()) fails e and e.kind is :forbidden
  })
}
