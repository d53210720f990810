// The three buildings that scenes start from. Each is set up on Monday, March 1.
import calls { Seen }
import server/scenarios { TestClient }
import ../../share/building { Building }
import ../../share/dates { march }
import ../apartments
import ../checks
import ../posting
import ./accounts { invited, signed_in }
import ./steps { add_pipe, set_limit }

// ## The house, which suits most tests

// Ann lives in 1A and Bo in 2A, and 3A is empty. The kitchen pipe passes through all three, and is
// due on Friday, March 12. Cy lives in 1B, on no pipe.
pub data House {
  manager: TestClient,
  ann: TestClient,
  bo: TestClient,
  cy: TestClient,
  kitchen: Text,
}

pub fn house() -> House {
  manager = signed_in("manager")
  for floor in 1..=3 {
    manager.send(Server.apartments.add(floor, ["{floor}A", "{floor}B"]))
  }

  House {
    ann: invited("ann", home: "1A").0,
    bo: invited("bo", home: "2A").0,
    cy: invited("cy", home: "1B").0,
    kitchen: add_pipe(manager, "Kitchen", ["1A", "2A", "3A"], due: 12),
    manager,
  }
}

// ## The block, whose four pipes compete for days

// Three floors of apartments A to C. Bath A and Kitchen A run through the A's, Kitchen B through
// the B's and Kitchen C through the C's.
pub data Block {
  manager: TestClient,
  tenants: Map<Text, TestClient>,  // by apartment
  bath_a: Text,
  kitchen_a: Text,
  kitchen_b: Text,
  kitchen_c: Text,
}

// Each apartment has one tenant, and the one in 1A is called t1a.
pub fn block(limit: building.DailyLimit?, due: Int = 12) -> Block {
  manager = signed_in("manager")
  var tenants = Map<Text, TestClient>()
  for floor in 1..=3 {
    labels: List<Text> = ["{floor}A", "{floor}B", "{floor}C"]
    manager.send(Server.apartments.add(floor, labels.map(it => copy it)))
    for label in labels {
      tenants[label] = invited("t{label.lower_ascii()}", home: label).0
    }
  }

  set_limit(manager, limit)

  // These are added out of order, so that their ids don't sort as their names do.
  Block {
    kitchen_c: add_pipe(manager, "Kitchen C", ["1C", "2C", "3C"], due: due),
    kitchen_a: add_pipe(manager, "Kitchen A", ["1A", "2A", "3A"], due: due),
    kitchen_b: add_pipe(manager, "Kitchen B", ["1B", "2B", "3B"], due: due),
    bath_a: add_pipe(manager, "Bath A", ["1A", "2A", "3A"], due: due),
    manager,
    tenants,
  }
}

// ## The tower, whose visit is posted and leaves out two floors

// Ann, Bo and Cy live in 1A to 3A, Di and Ed in 4A, and nobody in 5A. Kitchen A runs through 1A to
// 3A, and was posted on March 1 for Thursday, March 18.
pub data Tower { manager: TestClient, kitchen: Text }

pub const tower_tenants: [Str] = ["ann", "bo", "cy", "di", "ed"]

pub fn tower() -> Tower {
  manager = signed_in("manager")
  for floor in 1..=5 { manager.send(Server.apartments.add(floor, ["{floor}A"])) }
  for i, name in tower_tenants { _ = invited(name, home: "{min(i + 1, 4)}A") }
  kitchen = add_pipe(manager, "Kitchen A", ["1A", "2A", "3A"], due: 31)
  seen = Seen.of(manager.send(Server.checks.one(kitchen)).seen)
  manager.send(Server.posting.post(seen, march(18), Building {}.hours, "Clear under the sink"))
  Tower { manager, kitchen }
}
