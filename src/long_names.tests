// These measure the page, so they run in Chromium.
import test_tabs { css }
import server/scenarios
import ../share/cattle { Name }
import ./account { joined, rename_to }
import ./applications
import ./decisions { admitting }
import ./herd { lucero }
import ./main { play_with_herd }
import ./people { invited }

with scenarios, test_tabs

fn longest_name() -> Name { Name.of("W".repeat(60)) else never }

test "a name of 60 Ws fits in its heading, on its application and on its page" {
  set_time_limit(2m)
  play_with_herd(() => {
    (bo, (rita, _)) = (joined("bo"), invited("rita", :registrar))
    rename_to(bo, "ana")
    var calf = lucero()
    calf.particulars.name = longest_name()
    id = bo.send(Server.applications.apply(calf))
    tab = rita.open_tab("/applications/{id}")
    width = each(390, 1280)
    tab.resize(width, 800)
    expect tab.is_visible("bo@example.com")
    for is_admitted in [false, true] {
      if is_admitted { tab.visit("/book/{rita.send(admitting(rita, id))}") }
      heading = tab.bounding_box(css("h1"))
      expect tab.has_text(css("h1"), longest_name()) and heading.x + heading.width <= F64(width)
      expect not tab.overflows_horizontally(css("h1, html"))
    }
  })
}
