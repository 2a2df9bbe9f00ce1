// Looks up what the report says about each order.
import ./budget { Plan }
import ./catalog { Catalog }
import ./names { Name }
import ./openings { Openings }
import ./orders { Place }
import ./quantities { Count }

pub data Order { name: Name, cases: Count, case_size: Count, case_price: Count, extra_cases: Count }

pub spec fn Order.is_for(self, catalog: Catalog, plan: Plan, place: Place) -> Bool {
  catalog.needs.get(place.batch) is some(needs)
    and plan.cases.get(place.batch)?.get(place.row) == @cases
    and needs.need(place.row).case_size == @case_size
    and needs.need(place.row).case_price == @case_price
}

pub spec fn Order.beyond_full(self, catalog: Catalog, place: Place) -> Int {
  needs = catalog.needs.get(place.batch) else return 0
  max(@cases - needs.need(place.row).full_cases, 0)
}

// A supplier's items lie all over memory. A short loop has many of them on their way at once, so
// this is quicker than looking each one up as it's printed.
pub inline fn gather(
  catalog: Catalog,
  plan: Plan,
  openings: Openings,
  places: [Place],
) -> List<Order> {
  places.map(place => {
    needs = catalog.needs[place.batch]
    cases = plan.cases[place.batch][place.row]
    Order {
      name: catalog.name(place.batch, place.row),
      cases,
      case_size: needs.case_size(place.row),
      case_price: needs.price(place.row),

      // This is only for speed. With no minimums nothing is topped up, so it saves a load.
      extra_cases: if openings.has_suppliers_file() {
        max(cases - needs.full_cases(place.row), 0)
      } else {
        0
      },
    }
  })
}
