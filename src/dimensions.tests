import test_tabs { css }
import server/scenarios
import ./account { signed_in }
import ./main { play }
import ./people { invited }

test "a dimension that a lead adds is listed for the team" with scenarios, test_tabs {
  play(() => {
    details = Details { name: "Axle diameter", description: "", asked: [:structures] }
    _ = signed_in("lead").send(Server.dimensions.add(details, "mm"))
    (ann, _) = invited("ann")
    expect ann.open_tab("/").texts(css("li")) == ["Axle diameter (mm)"]
    expect ann.send(Server.dimensions.add(details, "mm")) fails e and e.kind is :forbidden
  })
}
