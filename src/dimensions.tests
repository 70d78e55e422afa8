import test_tabs { css }
import server/scenarios
import ./account { joined, signed_in }
import ./main { play }

test "a dimension that an admin adds is listed for everyone" with scenarios, test_tabs {
  play(() => {
    details = Details { name: "Axle diameter", description: "", asked: [:structures] }
    _ = signed_in("admin").send(Server.dimensions.add(details, "mm"))
    ann = joined("ann")
    expect ann.open_tab("/").texts(css("li")) == ["Axle diameter (mm)"]
    expect ann.send(Server.dimensions.add(details, "mm")) fails e and e.kind is :forbidden
  })
}
