// arrive-by SHOP ITEM... --to DESTINATION
import cli
import io
import system
import time
import ./quote { Order, quote }
import ./report { json_report, report }
import ./shop { Shop }
import ./stock { Stock }

// Says when a basket will arrive by each shipping method, and how long there is to order it.
data Options {
  shop: cli.File,          // the shop's calendars, in JSON
  items: List<Text>,       // what's in the basket
  to: Text,                // where it's going
  at: time.Timestamp?,     // when it's ordered, such as 2027-01-06T14:00:00Z, if not now
  not_before: time.Date?,  // the first date on which it's wanted, such as 2027-01-14
  stock: cli.File?,        // what each warehouse has on hand and due in, in JSON
  steps: Bool,             // show the steps behind each date
  json: Bool,              // print everything as JSON
}

Options is cli.Cli {
  shop as "SHOP",
  items as "ITEM",
  to as "--to DESTINATION",
  at as "--at TIME",
  not_before as "--not-before DATE",
  stock as "--stock FILE"
}

fn complain(exit_code: u8, message: Str) -> u8 {
  io.report(exit_code, "arrive-by: {system.unquoted_line(message)}")
}

fn read_stock(calendars: Shop, file: cli.File?) -> Stock {
  given = file else return Stock.unlimited()
  Stock.from_json(calendars, io.read(given.path()))
}

fn main() -> u8 {
  options = cli.read<Options>("arrive-by", reject_repeats: true) catch e { return cli.report(e) }
  calendars = Shop.from_json(io.read(options.shop.path())) catch e { return complain(2, "{e}") }
  stock = read_stock(calendars, options.stock) catch e { return complain(2, "bad stock: {e}") }
  placed = options.at?.moment() else Clock.now()
  order = Order {
    items: options.items,
    destination: options.to,
    placed,
    not_before: options.not_before,
  }

  offers = quote(calendars, order, stock) catch e { return complain(1, "{e}") }

  output = if options.json {
    json_report(offers)
  } else {
    report(calendars, order, offers, options.steps)
  }

  io.with_stdout(add => add(output)) catch e { return complain(3, "output was lost: {e}") }
  0
}
