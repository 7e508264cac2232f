// Checked plans, for the tests of code that takes one.
import ../ids { choose_ids }
import ../pack { pack }
import ../parse { parse_truck }
import ../plan { Layout, Plan }
import ../truck { Truck }

pub fn plan_for(text: Str) -> Plan {
  truck = parse_truck(text)
  checked_plan(truck, choose_ids(truck, pack(truck)))
}

pub fn checked_plan(truck: Truck, layout: Layout) -> Plan {
  Plan.checked(truck, layout) else panic("the layout breaks a rule")
}
