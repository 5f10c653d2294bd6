// Turns a shop's calendars into delivery promises, each with the last moment that it still holds.
// Load a `Shop` once, and call `quote` for each basket. This is all that other projects can import.
pub module

import ./src/clock
import ./src/days
import ./src/entries
import ./src/promise
import ./src/quote as quotes
import ./src/settings
import ./src/shop as shops
import ./src/stock as stocks
import ./src/supply

pub type Shop = shops.Shop
pub type ShopError = shops.ShopError

// An entry that was refused in a shop's or a stock's JSON.
pub type BadEntry = entries.BadEntry

// What `Shop.new` takes, to build a shop in code.
pub type ShopSettings = settings.ShopSettings
pub type MethodSettings = settings.MethodSettings
pub type DestinationSettings = settings.DestinationSettings
pub type WarehouseSettings = settings.WarehouseSettings
pub type ShippingSettings = settings.ShippingSettings
pub type ShiftSettings = settings.ShiftSettings
pub type PickupSettings = settings.PickupSettings
pub type Shifts = settings.Shifts
pub type PickupTimes = settings.PickupTimes
pub type HourAndMinute = settings.HourAndMinute
pub type ClockTime = clock.ClockTime
pub type Weekdays = settings.Weekdays
pub type Weekday = days.Weekday

pub type Stock = stocks.Stock
pub type StockError = stocks.StockError

// What `Stock.new` takes, to give stock in code.
pub type StockSettings = stocks.StockSettings
pub type ItemStock = stocks.ItemStock
pub type DueStock = stocks.DueStock
pub type Quantity = supply.Quantity

pub type Order = quotes.Order
pub type OrderError = quotes.OrderError
pub type Offer = quotes.Offer
pub type ShortItem = quotes.ShortItem
pub type Plan = quotes.Plan
pub type Shipment = quotes.Shipment
pub type Steps = quotes.Steps
pub type Promise = promise.Promise

// Returns an offer for each of the shop's methods, in the order of its settings. It reserves
// nothing, and each cutoff assumes the same stock.
pub fn quote(shop: Shop, order: Order, stock: Stock = Stock.unlimited()) -> List<Offer>
    fails OrderError {
  claim same as quotes.quote

  quotes.quote(shop, order, stock)
}
