// Every instrument that the office lends.
import ../../share/days
import ../../src/catalog
import ./layout { Shell }

view CatalogScreen() at "/catalog" in Shell {
  live listings = await Server.catalog.list()

  <title>"Catalog"</title>
  <h1>"Catalog"</h1>
  <ul class="list">
    for listing in @listings {
      <li>"{listing.tag}, calibrated until {days.long(listing.calibration.due)}"</li>
    }
  </ul>
}
