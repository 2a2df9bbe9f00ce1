import cli
import cores
import io
import system
import ./budget
import ./catalog { Catalog }
import ./csv_lines { Invalid }
import ./items { Policy, ReviewDays, TopUpDays }
import ./needs
import ./openings { Openings, no_suppliers_file }
import ./promises  // Nothing calls these. This makes them part of the program's proof.
import ./report
import ./source
import ./supplier_file { Terms }

type Hundredths = Decimal(2)
type Amount = Hundredths where it >= 0, "can't be negative"
type Factor = Hundredths where 0 <= it <= 10, "must be from 0 to 10"

// Decides how many cases of each item to order, and lists the items left at risk.
//
// FILE is CSV with the columns item, supplier, on_hand, on_order, daily_demand, demand_sd,
// lead_days, shelf_days, case_size and case_price. Without it, standard input is read.
// The suppliers file is CSV with the columns supplier, minimum_order and, if you like,
// delivery_charge.
data Options {
  file: cli.FileOrDash?,
  budget: Amount,                // the most to spend on all orders, with delivery
  safety_factor: Factor = 1.65,  // the size of a full cushion, in standard deviations
  review_days: ReviewDays = 1,   // the days until the next chance to order
  suppliers: cli.File?,          // a file of suppliers' minimums and delivery charges
  top_up_days: TopUpDays = 7,    // the most days to buy ahead to reach a minimum
}

Options is cli.Cli { file as "FILE", budget as "--budget AMOUNT" }

// A reader that goes away ends the tool quietly, with the code that a shell gives for SIGPIPE.
const broken_pipe = 141

fn report_error(exit_code: u8, message: Str) -> u8 {
  io.report(exit_code, "reorder: {system.unquoted_line(message)}")
}

fn policy_for(options: Options) -> Policy {
  Policy {
    safety_factor: options.safety_factor.units,
    review_days: options.review_days,

    // This is only for speed and memory. With no suppliers file nothing is topped up, whatever the
    // days, and 0 tells the catalog not to work out and store a top-up for each item.
    top_up_days: if options.suppliers is none { 0 } else { options.top_up_days },
  }
}

// For a smaller file, starting threads or clearing huge pages would take more time than it saves.
const min_threaded_bytes = 256 * 1024
const min_huge_page_bytes = 32 * 1024 * 1024

fn read_stock(path: Path?, policy: Policy) -> Catalog {
  source.with_file(path, file => {
    if file.size() < min_threaded_bytes { cores.at_most(1) }
    if file.size() >= min_huge_page_bytes { cores.use_huge_pages() }
    catalog.read(file, policy)
  })
}

fn read_terms(file: cli.File?) -> Terms? {
  claim if succeeds { (result is none) == (file is none) }

  named = try file
  source.with_file(named.path(), bytes => supplier_file.read(bytes)) catch Invalid(e) {
    fail Invalid { message: "\"{named.text()}\": {e.message}" }
  }
}

fn openings_for(stock: Catalog, terms: Terms?) -> Openings {
  claim result.suit(stock.needs)
  claim if terms is some(listed) {
    result.are_for(stock) and result.have_terms(stock, listed)
  } else {
    result == no_suppliers_file
  }

  if terms is some(listed) { openings.find(stock, listed) } else { no_suppliers_file }
}

fn main() -> u8 {
  // Nothing is ordered unless the whole file was accepted, and the report is of that stock's plan.
  claim before report.write(stock, plan, limit, found, _) {
    last read_stock returned accepted
      and identical(accepted, stock)
      and identical(plan, budget.plan(stock.needs, limit, found))
  }

  // Likewise for the suppliers file, whose minimums the plan keeps to.
  claim before report.write(stock, plan, limit, found, _) {
    last read_terms returned accepted
      and identical(found, openings_for(stock, accepted))
      and plan.keeps_to(stock.needs, found, limit)
  }

  // The budget, the files and the policy are the command line's, and the budget is never exceeded.
  claim before report.write(_, plan, limit, _, _) {
    any cli.read<Options>(_, _, _, _, _) returned options {
      limit == options.budget.units and plan.spent <= limit
    }
  }

  claim before read_stock(path, _) {
    any cli.read<Options>(_, _, _, _, _) returned options { identical(path, options.file?.path()) }
  }

  claim before read_terms(file) {
    any cli.read<Options>(_, _, _, _, _) returned options { identical(file, options.suppliers) }
  }

  claim before read_stock(_, policy) {
    any cli.read<Options>(_, _, _, _, _) returned options {
      options.suppliers is none or policy.top_up_days == options.top_up_days
    }
  }

  claim before needs.Run.assess(_, _, _, policy) {
    any cli.read<Options>(_, _, _, _, _) returned options {
      policy.safety_factor == options.safety_factor.units
        and policy.review_days == options.review_days
    }
  }

  // There's only one report, and the exit code says what went wrong, if anything did.
  claim report.write.calls.size <= 1
  claim if report.write returned _ { result == 0 }
  claim if read_stock failed Invalid(_) { result == 1 }
  claim if read_stock failed io.Error(_) { result == 2 }
  claim if read_terms failed Invalid(_) { result == 1 }
  claim if read_terms failed io.Error(_) { result == 2 }
  claim if report.write failed _ { result == 3 or result == broken_pipe }

  // An accepted file gets its report, and nothing else exits with 0, but for --help.
  claim after read_stock returned _ { report.write called }
  claim if result == 0 { report.write returned _ or cli.read<Options> failed _ }

  options = cli.read<Options>("reorder", reject_repeats: true) catch e { return cli.report(e) }

  // The suppliers file comes first, so it's the one that's reported if both are at fault.
  (terms, stock) = (
    read_terms(options.suppliers),
    read_stock(options.file?.path(), policy_for(options)),
  ) catch e {
    return match e {
      Invalid(invalid) => report_error(1, invalid.message)
      io.Error(reason) => report_error(2, "{reason}")
    }
  }

  opening_orders = openings_for(stock, terms)
  plan = budget.plan(stock.needs, options.budget.units, opening_orders)
  report.write(stock, plan, options.budget.units, opening_orders) catch e {
    if e.reason is :closed { return broken_pipe }
    return report_error(3, "the output is incomplete: {e.text()}")
  }

  0
}
