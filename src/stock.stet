// What a shop's warehouses have on hand and due in. examples/stock.json is a sample.
import json { Json }
import ./clock { Minute, minute_from, moment_of }
import ./entries { BadEntry }
import ./shop { Shop }
import ./supply { Quantity, Restock, Supply }

// By warehouse, and then by item.
pub type StockSettings = Map<Text, Map<Text, ItemStock>>

pub data ItemStock is Json { on_hand: Quantity, due: List<DueStock> = [] }

pub data DueStock { quantity: Quantity, at: Moment }

// Stock that's been checked against a shop. An item with no entry at a warehouse is never short.
pub type Stock { internal readonly warehouses: Map<Text, Map<Text, Supply>> }

pub type StockError =
  | unknown_warehouse(name: Text)
  | unlisted_item(warehouse: Text, item: Text)
  | out_of_range(warehouse: Text, item: Text)
  | bad_entry(BadEntry)  // Only JSON has these.

pub StockError is Shown {
  fn text(self) -> Text {
    match self {
      :unknown_warehouse(name) => "there's no warehouse called \"{name}\""
      :unlisted_item(warehouse, item) => "{warehouse} doesn't list \"{item}\""
      :out_of_range(warehouse, item) =>
        "\"{item}\" is due at {warehouse} outside the years 1 to 9998"
      :bad_entry(entry) => "{entry}"
    }
  }
}

// With no entries, nothing is ever short.
pub fn Stock.unlimited() -> Stock { Stock { warehouses: Map() } }

// Unknown fields are refused, since a misspelled "due" would otherwise hide what's coming.
pub fn Stock.from_json(shop: Shop, source: [u8]) -> Stock fails StockError | json.Error {
  given = json.decode_strict<StockSettings>(source) catch e {
    fail StockError.bad_entry(BadEntry.find(source, e) else fail e)
  }

  Stock.new(shop, given)
}

// An unknown name is refused, since the item that was meant would otherwise never be short.
pub fn Stock.new(shop: Shop, given: StockSettings) -> Stock fails StockError {
  claim succeeds == every name, items in given {
    shop.warehouses.get(name) is some(warehouse) and are_acceptable(items, warehouse.preparation)
  }

  claim if succeeds { result.follows(given) }

  var warehouses = Map<Text, Map<Text, Supply>>()
  for name, items in given {
    warehouse = shop.warehouses.get(name) else fail StockError.unknown_warehouse(name)
    warehouses[name] = supplies_of(name, items, warehouse.preparation)
  }

  Stock { warehouses }
}

const no_supplies = Map<Text, Supply>()

internal fn Stock.at(self, warehouse: Str) -> read Map<Text, Supply> {
  @warehouses.get(warehouse) else no_supplies
}

fn supplies_of(
  warehouse: Str,
  given: Map<Text, ItemStock>,
  preparation: Map<Text, Size>,
) -> Map<Text, Supply> {
  claim succeeds == are_acceptable(given, preparation)
  claim if succeeds { are_supplies_of(result, given) }

  var supplies = Map<Text, Supply>()
  for item, listed in given {
    if not preparation.has(item) { fail StockError.unlisted_item(warehouse, item) }
    supplies[item] = supply_of(listed) else fail StockError.out_of_range(warehouse, item)
  }

  supplies
}

fn supply_of(given: ItemStock) -> Supply? {
  claim (result is not none) == every each in given.due { minute_from(each.at) is not none }
  claim if result is some(made) { is_supply_of(made, given) }

  var due = List<Restock>()
  for each in given.due {
    due.push(Restock { quantity: each.quantity, at: try minute_from(each.at) })
  }

  Supply.new(given.on_hand, due)
}

spec fn are_acceptable(given: Map<Text, ItemStock>, preparation: Map<Text, Size>) -> Bool {
  every item, listed in given {
    preparation.has(item) and every each in listed.due { minute_from(each.at) is not none }
  }
}

// The stock has just the entries that the settings list.
internal spec fn Stock.follows(self, given: StockSettings) -> Bool {
  @warehouses.keys() == given.keys() and every name, items in given {
    @warehouses.get(name) is some(supplies) and are_supplies_of(supplies, items)
  }
}

pub spec fn are_supplies_of(supplies: Map<Text, Supply>, given: Map<Text, ItemStock>) -> Bool {
  opaque
  supplies.keys() == given.keys() and every item, listed in given {
    supplies.get(item) is some(made) and is_supply_of(made, listed)
  }
}

// At each minute, it has what's on hand and all that's due by then.
pub spec fn is_supply_of(made: Supply, given: ItemStock) -> Bool {
  opaque
  every minute: Minute { made.units_at(minute) == given.units_at(moment_of(minute)) }
}

pub spec fn ItemStock.units_at(self, moment: Moment) -> Int {
  @on_hand + @due.sum(each => if each.at <= moment { each.quantity } else { 0 })
}
