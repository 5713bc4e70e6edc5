// What most scenes start from. They begin on Monday, March 1, 2027.
import test_tabs { BrowserTab, css }
import server/scenarios { TestClient }
import ./account { signed_in }
import ./houses { Terms }
import ./people { invited }

// Ann owns `elm`, which is 12 Elm Street. It rents for $2,000, and has a reserve of $500.
pub data Office { manager: TestClient, ann: TestClient, ann_id: Text, elm: Text }

pub fn open_office() -> Office {
  (manager, (ann, ann_id)) = (signed_in("admin"), invited("ann"))
  elm = manager.send(Server.houses.add(ann_id, terms_for("12 Elm Street")))
  Office { manager, ann, ann_id, elm }
}

pub fn terms_for(address: Str) -> Terms { Terms { address, monthly_rent: 2_000, reserve: 500 } }

// The lines of the sum at the top of a house's screen, such as "In hand $5.00".
pub fn sum_lines(tab: BrowserTab, within: Str = ".standing") -> List<Text> {
  (labels, amounts) = (tab.texts(css("{within} .sum dt")), tab.texts(css("{within} .sum dd")))
  List.filled_by(labels.size, i => "{labels[i]} {amounts[i]}")
}
