// Why a shop is refused, and how that's worded.
part of shop

pub type ShopError =
  | no_shipping_method
  | unknown_time_zone(under: Text, name: Text)  // It's under a path such as warehouses.leeds.
  | unknown_method(warehouse: Text, method: Text)
  | unknown_destination(warehouse: Text, method: Text, destination: Text)
  | no_delivery_day(method: Text, destination: Text)
  | preparation_too_long(warehouse: Text, item: Text)
  | transit_too_long(warehouse: Text, method: Text, destination: Text)
  | bad_entry(BadEntry)  // Only JSON has these.

pub ShopError is Shown {
  fn text(self) -> Text {
    match self {
      :no_shipping_method => refusal("methods", "the shop has no shipping method")
      :unknown_time_zone(under, name) =>
        refusal("{under}.time_zone", "there's no time zone called \"{name}\"")
      :unknown_method(warehouse, method) => refusal(
        "warehouses.{warehouse}.shipping.{method}",
        "{warehouse} ships by \"{method}\", which isn't a method",
      )
      :unknown_destination(warehouse, method, destination) => refusal(
        transit_path(warehouse, method, destination),
        "{warehouse} ships to \"{destination}\", which isn't a destination",
      )
      :no_delivery_day(method, destination) => refusal(
        "destinations.{destination}.delivery_days",
        "{method} works on none of the delivery days of {destination}",
      )
      :preparation_too_long(warehouse, item) => refusal(
        "warehouses.{warehouse}.preparation_minutes.{item}",
        "{warehouse} takes more than the limit of {max_preparation_minutes} minutes "
          + "to prepare \"{item}\"",
      )
      :transit_too_long(warehouse, method, destination) => refusal(
        transit_path(warehouse, method, destination),
        "{warehouse} takes more than the limit of {max_transit_days} transit days "
          + "by {method} to {destination}",
      )
      :bad_entry(entry) => "{entry}"
    }
  }
}

fn transit_path(warehouse: Str, method: Str, destination: Str) -> Text {
  "warehouses.{warehouse}.shipping.{method}.transit_days.{destination}"
}
