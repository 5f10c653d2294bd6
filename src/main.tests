// These tests run the real main on a simulated machine.
import json
import server/scenarios { CommandResult, run_command, write_file }
import ./helpers { example_json, example_stock_json, moment, no_mugs_at_leeds, no_stock, one_due }
import ./quote { Offer }
import ./settings { ShopSettings }

fn with_tool(scene: fn()) {
  scenarios.run(main, autostart: false, () => {
    write_file("shop.json", example_json())
    scene()
  })
}

// Asks about the sample shop, or a changed copy of it. `words` is the basket and any other options.
// January 6, 2027 is a Wednesday.
fn ask(
  words: Str,
  to: Str = "london",
  at: Str = "2027-01-06 14:00",
  not_before: Str? = none,
  stock: Str? = none,
  shop: Str = example_json(),
) -> CommandResult {
  write_file("asked.json", shop)
  var line = "asked.json {words} --to {to} --at {moment(at)}"
  if not_before is some(date) { line.add(" --not-before {date}") }
  if stock is some(given) {
    write_file("stock.json", given)
    line.add(" --stock stock.json")
  }

  run_command(line)
}

// Returns a method's lines and those that follow, without their indents.
fn lines_from(method: Str, answer: CommandResult) -> List<Text> {
  printed = answer.stdout.cut_text("{method}\n").1 else panic("no offer")
  printed.lines().map(line => "{line.trim()}")
}

fn mugs(count: Size) -> Text { "{"mug ".repeat(count).trim()}" }

// ---- The report and the JSON ----

test "a basket gets a date and a countdown for each method" with scenarios {
  expected = """
    standard
      In one shipment: order within 30 min (by Wed 6 Jan 14:30 GMT) for Fri 8 Jan 2027
        mug from leeds
    express
      In one shipment: order within 2 h (by Wed 6 Jan 16:00 GMT) for Thu 7 Jan 2027
        mug from leeds

    """
  with_tool(() => {
    expect run_command("shop.json mug --to london --at 2027-01-06T15:00:00+01:00")
      == CommandResult { stdout: expected }
  })
}

test "the README's example shows the split that gets the mug there sooner" with scenarios {
  expected = """
    standard
      In one shipment: order within 45 h (by Fri 8 Jan 11:00 GMT) for Fri 15 Jan 2027
        mug, engraved-tray from leeds
      As items are ready: order within 45 h (by Fri 8 Jan 11:00 GMT) to have it all by Fri 15 Jan 2027
        mug from leeds: order within 30 min (by Wed 6 Jan 14:30 GMT) for Tue 12 Jan 2027
        engraved-tray from leeds: order within 45 h (by Fri 8 Jan 11:00 GMT) for Fri 15 Jan 2027
    express
      Can't send mug, engraved-tray to orkney.

    """
  with_tool(() => {
    expect run_command("shop.json mug engraved-tray --to orkney --at 2027-01-06T14:00:00Z")
      == CommandResult { stdout: expected }
  })
}

test "steps are on each warehouse's clock, and cutoffs on the customer's" with scenarios {
  expected = """
    standard
      No warehouse can send it all in one shipment.
      As items are ready: order within 33 h (by Thu 25 Mar 18:00 GMT) to have it all by Tue 6 Apr 2027
        teapot from leeds: order within 29 h 15 min (by Thu 25 Mar 14:15 GMT) for Fri 2 Apr 2027
          started     Wed 24 Mar 09:00 GMT, needing 45 min of packing hours for teapot
          packed      Wed 24 Mar 09:45 GMT
          picked up   Wed 24 Mar 15:00 GMT
          in transit  for 4 working days, until Thu 1 Apr 2027
          delivered   Fri 2 Apr 2027, the next delivery day
        kettle from venlo: order within 33 h (by Thu 25 Mar 18:00 GMT) for Tue 6 Apr 2027
          started     Wed 24 Mar 10:00 CET, needing 1 h of packing hours for kettle
          packed      Wed 24 Mar 11:00 CET
          picked up   Wed 24 Mar 20:00 CET
          in transit  for 6 working days, until Mon 5 Apr 2027
          delivered   Tue 6 Apr 2027, the next delivery day
    express
      Can't send teapot, kettle to orkney.

    """
  with_tool(() => {
    expect ask("teapot kettle --steps", to: "orkney", at: "2027-03-24 09:00")
      == CommandResult { stdout: expected }
  })
}

test "the countdown never overstates the time that's left" with scenarios {
  with_tool(() => {
    mug_at = "shop.json mug --to london --at 2027-01-06T"
    expect run_command("{mug_at}15:58:01Z").stdout.contains("within 1 min (by Wed 6 Jan 16:00 GMT)")
    expect run_command("{mug_at}15:59:01Z").stdout.contains("order now (by Wed 6 Jan 16:00 GMT)")
  })
}

test "a countdown runs across a clock change" with scenarios {
  with_tool(() => {
    answer = ask("mug", at: "2027-03-27 12:00")
    expect lines_from("standard", answer)[0]
      == "In one shipment: order within 73 h 30 min (by Tue 30 Mar 14:30 BST) for Thu 1 Apr 2027"
    expect lines_from("express", answer)[0]
      == "In one shipment: order within 75 h (by Tue 30 Mar 16:00 BST) for Wed 31 Mar 2027"
  })
}

test "a warehouse in the time zone GMT has no summer time" with scenarios {
  with_tool(() => {
    at = "2027-07-07 14:00"
    expect lines_from("standard", ask("teapot", at: at))[0]
      .ends_with("(by Thu 8 Jul 14:15 BST) for Mon 12 Jul 2027")

    var given = json.decode<ShopSettings>(example_json())
    given.warehouses["leeds"].time_zone = "GMT"
    expect lines_from("standard", ask("teapot", at: at, shop: json.encode(given)))[0]
      .ends_with("(by Wed 7 Jul 15:15 BST) for Fri 9 Jul 2027")
  })
}

test "transit counts from the day that a midnight pickup is listed for" with scenarios {
  with_tool(() => {
    for (pickup, arrives) in [("24:00", "Thu 7 Jan 2027"), ("00:00", "Fri 8 Jan 2027")] {
      shop = example_json().replace("16:30", pickup)
      lines = lines_from("express", ask("mug --steps", shop: shop))
      expect lines[0].ends_with("(by Wed 6 Jan 16:30 GMT) for {arrives}")
      expect lines[4..] == [
        "picked up   Thu 7 Jan 00:00 GMT",
        "in transit  for 1 working day, until {arrives}",
        "delivered   {arrives}",
      ]
    }
  })
}

test "the JSON has the library's whole answer, for the present time by default" with scenarios {
  with_tool(() => {
    order = Order {
      items: ["mug", "engraved-tray"],
      destination: "london",
      placed: Clock.now() + 1s,
    }

    printed = run_command("shop.json mug engraved-tray --to london --json").stdout
    expect json.decode<List<Offer>>(printed)
      == quote(Shop.from_json(example_json()), order, no_stock)
  })
}

test "--steps and --json may repeat, and --json wins" with scenarios {
  with_tool(() => {
    for (options, same_as) in [
      ("--steps --steps", "--steps"),
      ("--json --json", "--json"),
      ("--json --steps", "--json"),
    ] {
      expect ask("mug {options}") == CommandResult { stdout: ask("mug {same_as}").stdout }
    }
  })
}

// ---- The shortest and longest times ----

// A shop whose mugs need no preparation at Leeds, which packs from 08:00 to 17:00. Express collects
// at `pickup` on weekdays.
fn instant_mugs(pickup: Str = "20:00") -> Text {
  example_json().replace(`"mug": 30`, `"mug": 0`).replace("16:30", pickup)
}

test "an item with no preparation time is packed at once, until closing time" with scenarios {
  with_tool(() => {
    afternoon = ask("mug --steps", shop: instant_mugs())
    expect lines_from("express", afternoon)[..4] == [
      "In one shipment: order within 2 h 59 min (by Wed 6 Jan 16:59 GMT) for Thu 7 Jan 2027",
      "mug from leeds",
      "started     Wed 6 Jan 14:00 GMT, needing 0 min of packing hours for mug",
      "packed      Wed 6 Jan 14:00 GMT",
    ]
    expect lines_from("standard", afternoon)[0]
      == "In one shipment: order within 1 h (by Wed 6 Jan 15:00 GMT) for Fri 8 Jan 2027"
    closing = ask("mug --steps", at: "2027-01-06 16:59", shop: instant_mugs())
    expect lines_from("express", closing)[0]
      == "In one shipment: order now (by Wed 6 Jan 16:59 GMT) for Thu 7 Jan 2027"
  })
}

test "an item with no preparation time waits for the warehouse to open" with scenarios {
  with_tool(() => {
    for at in ["17:00", "19:59"] {
      for (pickup, cutoff) in [("20:00", "16:59"), ("08:00", "08:00")] {
        answer = ask("mug --steps", at: "2027-01-06 {at}", shop: instant_mugs(pickup))
        lines = lines_from("express", answer)
        expect lines[0].ends_with("(by Thu 7 Jan {cutoff} GMT) for Fri 8 Jan 2027")
        expect lines[2..5] == [
          "started     Thu 7 Jan 08:00 GMT, needing 0 min of packing hours for mug",
          "packed      Thu 7 Jan 08:00 GMT",
          "picked up   Thu 7 Jan {pickup} GMT",
        ]
      }
    }
  })
}

test "a unit that comes in after closing time waits for the morning" with scenarios {
  due = one_due("leeds", "mug", "2027-01-06T18:00:00Z")
  with_tool(() => {
    expect lines_from("express", ask("mug --steps", stock: due, shop: instant_mugs()))[..5] == [
      "In one shipment: order within 26 h 59 min (by Thu 7 Jan 16:59 GMT) for Fri 8 Jan 2027",
      "mug from leeds",
      "in stock    Wed 6 Jan 18:00 GMT",
      "started     Thu 7 Jan 08:00 GMT, needing 0 min of packing hours for mug",
      "packed      Thu 7 Jan 08:00 GMT",
    ]
  })
}

test "the longest preparation and transit times are quoted" with scenarios {
  with_tool(() => {
    slow = example_json().replace(`"mug": 30`, `"mug": 30, "kettle": 525600`)
    kettle = ask("teapot kettle", shop: slow)
    [_, together, contents, apart, ..] = kettle.stdout.lines() else panic("too few lines")
    expect together.ends_with("(by Thu 7 Jan 12:00 GMT) for Fri 12 Jul 2030")
    expect contents == "    teapot, kettle from leeds"
    expect apart.ends_with("to have it all by Tue 12 Jan 2027")
    far = example_json().replace(`"orkney": 4`, `"orkney": 365`)
    expect ask("teapot", to: "orkney", shop: far).stdout.lines()[1]
      == "  In one shipment: order within 15 min (by Wed 6 Jan 14:15 GMT) for Fri 2 Jun 2028"
  })
}

// ---- Stock ----

test "four mugs wait for the restock, or come as they're ready" with scenarios {
  expected = """
    standard
      In one shipment: order within 120 h 30 min (by Mon 11 Jan 14:30 GMT) for Wed 13 Jan 2027
        4 x mug from leeds
      As items are ready: order within 120 h 30 min (by Mon 11 Jan 14:30 GMT) to have it all by Wed 13 Jan 2027
        2 x mug from leeds: order within 30 min (by Wed 6 Jan 14:30 GMT) for Fri 8 Jan 2027
        mug from venlo: order within 4 h 45 min (by Wed 6 Jan 18:45 GMT) for Tue 12 Jan 2027
        mug from leeds: order within 120 h 30 min (by Mon 11 Jan 14:30 GMT) for Wed 13 Jan 2027
    express

    """
  with_tool(() => {
    expect ask(mugs(4), stock: example_stock_json()).stdout.starts_with(expected)
    steps = ask("{mugs(4)} --steps", stock: example_stock_json()).stdout.cut_text("express").0
    waits = """
      in stock    Mon 11 Jan 10:00 GMT
            started     Mon 11 Jan 10:00 GMT, needing 30 min of packing hours for mug
            packed      Mon 11 Jan 10:30 GMT
      """
    expect steps.count("in stock") == 2
    expect steps.contains("4 x mug from leeds\n      {waits}")
    expect steps.contains("for Wed 13 Jan 2027\n      {waits}")

    printed = ask("{mugs(4)} --json", stock: example_stock_json()).stdout
    split = json.decode<List<Offer>>(printed)[0].several_shipments else panic("no split")
    expect split.shipments.map(each => each.steps.in_stock)
      == [none, none, moment("2027-01-11 10:00")]
    expect not printed.contains("null")
  })
}

test "thirteen mugs need every warehouse, so the first cutoff ends the countdown" with scenarios {
  expected = """
    standard
      No warehouse can send it all in one shipment.
      As items are ready: order within 28 h 45 min (by Thu 7 Jan 18:45 GMT) to have it all by Wed 13 Jan 2027
        2 x mug from leeds: order within 30 min (by Wed 6 Jan 14:30 GMT) for Fri 8 Jan 2027
        mug from venlo: order within 4 h 45 min (by Wed 6 Jan 18:45 GMT) for Tue 12 Jan 2027
        10 x mug from leeds: order within 28 h 45 min (by Thu 7 Jan 18:45 GMT) for Wed 13 Jan 2027
    express
      Not enough mug: 12 of 13.

    """
  with_tool(() => {
    expect ask(mugs(13), stock: example_stock_json()) == CommandResult { stdout: expected }
  })
}

test "a method with too few of an item says how many it has" with scenarios {
  with_tool(() => {
    expect ask(mugs(14), stock: example_stock_json()) == CommandResult {
      stdout: "standard\n  Not enough mug: 13 of 14.\nexpress\n  Not enough mug: 12 of 14.\n",
    }

    printed = ask("{mugs(14)} --json", stock: example_stock_json()).stdout
    expect json.parse(printed).root().item(0).at("short_items").tree()
      == json.parse(`[{"item": "mug", "wanted": 14, "available": 13}]`).root().tree()
    expect run_command("shop.json mug --to london --json").stdout.count(`"short_items": []`) == 2
  })
}

test "a warehouse that's sold out leaves the item to another" with scenarios {
  expected = """
    standard
      In one shipment: order within 4 h 45 min (by Wed 6 Jan 18:45 GMT) for Tue 12 Jan 2027
        mug from venlo
    express
      Not enough mug: 0 of 1.

    """
  with_tool(() => {
    expect ask("mug", stock: no_mugs_at_leeds) == CommandResult { stdout: expected }
    both = ask("mug kettle", stock: no_mugs_at_leeds)
    expect both.exit_code == 0
    expect both.stdout.ends_with(
      "express\n  Can't send kettle to london.\n  Not enough mug: 0 of 1.\n"
    )
  })
}

test "what was due in the past has arrived" with scenarios {
  with_tool(() => {
    printed = ask("{mugs(12)} --steps", at: "2027-01-12 09:00", stock: example_stock_json()).stdout
    expect printed.lines()[1..3] == [
      "  In one shipment: order within 5 h 30 min (by Tue 12 Jan 14:30 GMT) for Thu 14 Jan 2027",
      "    12 x mug from leeds",
    ]
    expect not printed.contains("in stock")
  })
}

test "the slowest item is the one that's packed last" with scenarios {
  with_tool(() => {
    [late, early, too_late] = ["14:15:00", "11:00:00", "14:15:01"].map(at => {
      due = one_due("leeds", "teapot", "2027-01-08T{at}Z")
      lines_from("standard", ask("teapot engraved-tray --steps", stock: due))
    }) else panic("three times")

    tuesday = "In one shipment: order within 18 h (by Thu 7 Jan 08:00 GMT) for Tue 12 Jan 2027"
    expect late[..5] == [
      tuesday,
      "teapot, engraved-tray from leeds",
      "in stock    Fri 8 Jan 14:15 GMT",
      "started     Fri 8 Jan 14:15 GMT, needing 45 min of packing hours for teapot",
      "packed      Fri 8 Jan 15:00 GMT",
    ]
    expect early[..3] == [
      tuesday,
      "teapot, engraved-tray from leeds",
      "started     Wed 6 Jan 14:00 GMT, needing 16 h of packing hours for engraved-tray",
    ]
    expect too_late[0]
      == "In one shipment: order within 45 h (by Fri 8 Jan 11:00 GMT) for Wed 13 Jan 2027"
  })
}

test "two shipments of an item on one day share a cutoff" with scenarios {
  expected = """
    standard
      No warehouse can send it all in one shipment.
      As items are ready: order within 27 h 45 min (by Thu 7 Jan 18:45 GMT) to have it all by Fri 15 Jan 2027
        mug from leeds: order within 27 h 45 min (by Thu 7 Jan 18:45 GMT) for Fri 15 Jan 2027
        mug from venlo: order within 27 h 45 min (by Thu 7 Jan 18:45 GMT) for Fri 15 Jan 2027
    express
      Can't send 2 x mug to orkney.

    """
  with_tool(() => {
    stock = `{"leeds": {"mug": {"on_hand": 1}}, "venlo": {"mug": {"on_hand": 1}}}`
    expect ask("mug mug", to: "orkney", at: "2027-01-06 15:00", stock: stock)
      == CommandResult { stdout: expected }
    printed = ask("mug mug --json", to: "orkney", at: "2027-01-06 15:00", stock: stock).stdout
    express = json.decode<List<Offer>>(printed)[1]
    expect express.short_items == [] and express.unavailable_items == ["mug", "mug"]
  })
}

test "a thousand mugs that are on hand are quoted as they are with no stock" with scenarios {
  with_tool(() => {
    stock = `{"leeds": {"mug": {"on_hand": 1000}}, "venlo": {"mug": {"on_hand": 0}}}`
    counted = ask(mugs(1000), stock: stock)
    expect counted.stdout.lines()[1..4] == [
      "  In one shipment: order within 30 min (by Wed 6 Jan 14:30 GMT) for Fri 8 Jan 2027",
      "    1000 x mug from leeds",
      "express",
    ]
    expect counted == ask(mugs(1000))
  })
}

// ---- Holding a delivery ----

test "a held parcel is packed and collected as usual, and can be ordered for longer"
    with scenarios {
  expected = """
    standard
      In one shipment: order within 144 h 30 min (by Tue 12 Jan 14:30 GMT) for Thu 14 Jan 2027
        mug from leeds
          started     Wed 6 Jan 14:00 GMT, needing 30 min of packing hours for mug
          packed      Wed 6 Jan 14:30 GMT
          picked up   Wed 6 Jan 15:00 GMT
          in transit  for 2 working days, until Fri 8 Jan 2027
          delivered   Thu 14 Jan 2027, held for the customer
    express
      In one shipment: order within 170 h (by Wed 13 Jan 16:00 GMT) for Thu 14 Jan 2027

    """
  with_tool(() => {
    expect ask("mug --steps", not_before: "2027-01-14").stdout.starts_with(expected)
  })
}

test "an order at a held parcel's cutoff needs no wait, and one after it is later" with scenarios {
  with_tool(() => {
    last = ask("mug --steps", at: "2027-01-12 14:30", not_before: "2027-01-14").stdout
    expect last.lines()[1]
      == "  In one shipment: order now (by Tue 12 Jan 14:30 GMT) for Thu 14 Jan 2027"
    expect last.contains("delivered   Thu 14 Jan 2027\nexpress\n")
    late = ask("mug", at: "2027-01-12 14:31", not_before: "2027-01-14").stdout
    expect late.lines()[1].ends_with("(by Wed 13 Jan 14:30 GMT) for Fri 15 Jan 2027")
  })
}

test "holding may save a shipment" with scenarios {
  expected = """
    standard
      In one shipment: order within 18 h (by Thu 7 Jan 08:00 GMT) for Tue 12 Jan 2027
        mug, engraved-tray from leeds
      As items are ready: order within 18 h (by Thu 7 Jan 08:00 GMT) to have it all by Tue 12 Jan 2027
        mug from leeds: order within 24 h 30 min (by Thu 7 Jan 14:30 GMT) for Mon 11 Jan 2027
        engraved-tray from leeds: order within 18 h (by Thu 7 Jan 08:00 GMT) for Tue 12 Jan 2027
    express
      In one shipment: order within 23 h (by Thu 7 Jan 13:00 GMT) for Mon 11 Jan 2027
        mug, engraved-tray from leeds

    """
  with_tool(() => {
    expect ask("mug engraved-tray", not_before: "2027-01-11") == CommandResult { stdout: expected }
  })
}

test "holding may add a shipment" with scenarios {
  var given = json.decode<ShopSettings>(example_json())
  leeds = given.warehouses["leeds"]
  given.warehouses.clear()
  for (name, items) in [("leeds", "a b c"), ("york", "d e f"), ("hull", "a b d e")] {
    given.warehouses[name] = leeds
    given.warehouses[name].preparation_minutes =
      Map<Text, Size>.of(items.words().list(), item => (item, 30))
  }

  given.warehouses["hull"].shipping["standard"].transit_days["london"] = 3
  shop = json.encode(given)
  with_tool(() => {
    usual = lines_from("standard", ask("a b c d e f", shop: shop))
    expect usual[1].ends_with("to have it all by Fri 8 Jan 2027")
    expect usual[2..5].map(line => line.cut(':').0)
      == ["a, b, c from leeds", "d, e, f from york", "express"]

    held = lines_from("standard", ask("a b c d e f", not_before: "2027-01-14", shop: shop))
    expect held[1].ends_with("to have it all by Thu 14 Jan 2027")
    expect held[2..6].map(line => line.cut(':').0)
      == ["a, b, d, e from hull", "c from leeds", "f from york", "express"]
  })
}

test "a tie goes to the first warehouse, even if it waits for stock" with scenarios {
  stock = `{"venlo": {"mug": {"on_hand": 100}}, "leeds": {`
    + `"mug": {"on_hand": 0, "due": [{"quantity": 1, "at": "2027-01-12T14:30:00Z"}]}}}`
  with_tool(() => {
    usual = lines_from("standard", ask("mug", stock: stock))
    expect usual[0].ends_with("(by Wed 6 Jan 18:45 GMT) for Tue 12 Jan 2027")
    expect usual[1] == "mug from venlo"

    held = lines_from("standard", ask("mug --steps", not_before: "2027-01-14", stock: stock))
    expect held[0].ends_with("(by Tue 12 Jan 14:30 GMT) for Thu 14 Jan 2027")
    expect held[1..6] == [
      "mug from leeds",
      "in stock    Tue 12 Jan 14:30 GMT",
      "started     Tue 12 Jan 14:30 GMT, needing 30 min of packing hours for mug",
      "packed      Tue 12 Jan 15:00 GMT",
      "picked up   Tue 12 Jan 15:00 GMT",
    ]
  })
}

test "a hold can reach past the holidays that are listed" with scenarios {
  with_tool(() => {
    answer = ask("mug", not_before: "2027-12-25")
    expect lines_from("standard", answer)[0]
      .ends_with("(by Thu 23 Dec 14:30 GMT) for Mon 27 Dec 2027")
    expect lines_from("express", answer)[0]
      .ends_with("(by Fri 24 Dec 16:00 GMT) for Sat 25 Dec 2027")
  })
}

test "a parcel is said to be held just if its transit ends before the date" with scenarios {
  ending = """
          in transit  for 4 working days, until Thu 14 Jan 2027
          delivered   Tue 19 Jan 2027, held for the customer
    express
      Can't send mug, engraved-tray to orkney.

    """
  with_tool(() => {
    printed = ask("mug engraved-tray --steps", to: "orkney", not_before: "2027-01-19").stdout
    expect printed.lines()[1].ends_with("(by Tue 12 Jan 08:00 GMT) for Tue 19 Jan 2027")
    expect printed.ends_with(ending) and not printed.contains("As items are ready")

    // Orkney takes deliveries on Tuesdays and Fridays.
    for (not_before, delivered) in [
      ("2027-01-14", "Fri 15 Jan 2027, the next delivery day"),
      ("2027-01-15", "Fri 15 Jan 2027, held for the customer"),
      ("2027-01-16", "Tue 19 Jan 2027, held for the customer"),
    ] {
      steps = ask("engraved-tray --steps", to: "orkney", not_before: not_before).stdout
      expect steps.contains("until Thu 14 Jan 2027\n      delivered   {delivered}\n")
    }
  })
}

test "a date that has passed changes neither the report nor the JSON" with scenarios {
  with_tool(() => {
    for basket in ["mug", "mug --steps", "mug --json"] {
      expect ask(basket, not_before: "2026-12-01") == ask(basket)
    }
  })
}

// ---- Refusals of an order or a command line ----

test "a bad order exits with 1, and a bad shop or command line with 2" with scenarios {
  with_tool(() => {
    write_file("bad.json", example_json().replace("Europe/Amsterdam", "Venlo"))
    expect run_command("shop.json sofa --to london")
      == CommandResult { exit_code: 1, stderr: "arrive-by: no warehouse has \"sofa\"\n" }
    expect run_command("shop.json mug --to paris") == CommandResult {
      exit_code: 1,
      stderr: "arrive-by: there's no destination called \"paris\"\n",
    }

    expect run_command("shop.json --to london")
      == CommandResult { exit_code: 1, stderr: "arrive-by: the basket is empty\n" }
    for placed in ["9998-12-31T12:00:00Z", "9999-01-01T00:00:00Z"] {
      expect run_command("shop.json mug --to london --at {placed}") == CommandResult {
        exit_code: 1,
        stderr: "arrive-by: the order or its arrival is outside the years 1 to 9998\n",
      }
    }

    expect run_command("bad.json mug --to london") == CommandResult {
      exit_code: 2,
      stderr: "arrive-by: \"warehouses.venlo.time_zone\": there's no time zone called \"Venlo\"\n",
    }

    expect run_command("missing.json mug --to london").exit_code == 2
    expect run_command("shop.json mug --to london --at noon").exit_code == 2
  })
}

test "a bad date exits with 2, and one after 9998 with 1" with scenarios {
  with_tool(() => {
    for bad in "2027-02-30 tomorrow 2027-1-14 20270114 2027-01-14T00:00:00Z 10000-01-01".words() {
      refused = ask("mug", not_before: bad)
      expect refused.exit_code == 2 and refused.stdout == ""
      expect refused.stderr.contains("--not-before")
    }

    expect ask("mug", not_before: "9999-06-01") == CommandResult {
      exit_code: 1,
      stderr: "arrive-by: the order or its arrival is outside the years 1 to 9998\n",
    }
  })
}

test "an option that's given twice is refused, even with the same value" with scenarios {
  with_tool(() => {
    write_file("leeds.json", no_mugs_at_leeds)
    write_file("venlo.json", `{"venlo": {"mug": {"on_hand": 0}}}`)
    for (option, one, other) in [
      ("--stock", "leeds.json", "venlo.json"),
      ("--not-before", "2027-01-20", "2027-01-14"),
      ("--at", "2027-01-06T14:00:00Z", "2027-01-07T14:00:00Z"),
      ("--to", "london", "orkney"),
    ] {
      to = if option == "--to" { "" } else { " --to london" }
      for second in ["{option} {one}", "{option} {other}", "{option}={other}"] {
        refused = run_command("{option} {one} shop.json mug{to} {second}")
        expect refused.exit_code == 2 and refused.stdout == ""
        expect refused.stderr.starts_with("arrive-by: {option} ")
      }
    }

    expect run_command("shop.json mug mug --to london").stdout.contains("2 x mug from leeds")
  })
}

// ---- Refusals of a shop or of stock ----

fn expect_refusal(refused: CommandResult, names: Str) {
  expect refused.exit_code == 2 and refused.stdout == "" and not refused.stderr.has('*')
  for name in names.words() { expect refused.stderr.contains(name) }
}

test "a refusal says which entry of the shop is bad" with scenarios {
  with_tool(() => {
    for (usual, bad, names) in [
      (`"kettle": 60`, `"kettle": -5`, "venlo preparation_minutes kettle"),
      ("20:00", "25:00", "venlo standard pickups"),
      (`"2027-03-26"]`, `"2027-02-30"]`, "orkney holidays"),
      ("Europe/Amsterdam", "Mars", "venlo time_zone Mars"),
      (`"orkney": 6`, `"paris": 6`, "venlo standard transit_days paris"),
    ] {
      expect_refusal(ask("mug", shop: example_json().replace(usual, bad)), names)
    }
  })
}

test "a shop with too long a preparation time is refused, whatever is ordered" with scenarios {
  with_tool(() => {
    for minutes in [525_601, 999_999_999] {
      shop = example_json().replace(`"mug": 30`, `"mug": 30, "kettle": ` + "{minutes}")
      expect ask("mug", shop: shop) == CommandResult {
        exit_code: 2,
        stderr: "arrive-by: \"warehouses.leeds.preparation_minutes.kettle\": "
          + "leeds takes more than the limit of 525600 minutes to prepare \"kettle\"\n",
      }
    }
  })
}

test "a shop with too long a transit time is refused, whatever is ordered" with scenarios {
  with_tool(() => {
    expect ask("mug", shop: example_json().replace(`"orkney": 4`, `"orkney": 366`))
      == CommandResult {
        exit_code: 2,
        stderr: "arrive-by: \"warehouses.leeds.shipping.standard.transit_days.orkney\": "
          + "leeds takes more than the limit of 365 transit days by standard to orkney\n",
      }
  })
}

test "a shop needs a shipping method, but no warehouse has to use it" with scenarios {
  with_tool(() => {
    var given = json.decode<ShopSettings>(example_json())
    for name in given.warehouses.keys() { given.warehouses[name].shipping.clear() }
    expect ask("mug", shop: json.encode(given)) == CommandResult {
      stdout: "standard\n  Can't send mug to london.\nexpress\n  Can't send mug to london.\n",
    }

    given.methods.clear()
    expect ask("mug", shop: json.encode(given)) == CommandResult {
      exit_code: 2,
      stderr: "arrive-by: \"methods\": the shop has no shipping method\n",
    }
  })
}

test "a refusal says which entry of the stock is bad" with scenarios {
  with_tool(() => {
    for (stock, names) in [
      (`{"leeds": {"mug": {"on_hand": 1}, "teapot": {"due": []}}}`, "leeds teapot on_hand"),
      (
        `{"venlo": {"kettle": {"on_hand": 1, "due": [{"quantity": 1, "at": "soon"}]}}}`,
        "venlo kettle due",
      ),
      (`{"leeds": {"mug": {"on_hand": 1, "dew": []}}}`, "leeds mug dew"),
      (`{"leeds": {"mug": {"on_hand": 1}, "mug": {"on_hand": 2}}}`, "leeds mug"),
    ] {
      expect_refusal(ask("mug", stock: stock), names)
    }
  })
}

test "bad stock exits with 2, whatever is ordered" with scenarios {
  with_tool(() => {
    for (good, bad, reason) in [
      ("venlo", "york", `there's no warehouse called "york"`),
      ("mug", "kettle", `leeds doesn't list "kettle"`),
      (`"on_hand": 2`, `"on_hand": -1`, "can't be negative"),
      (`"on_hand": 2`, `"onhand": 2`, "Did you mean on_hand?"),
      ("2027-01-11T10", "9999-12-31T00", "outside the years 1 to 9998"),
    ] {
      refused = ask("teapot", stock: example_stock_json().replace(good, bad))
      expect refused.exit_code == 2 and refused.stdout == ""
      expect refused.stderr.starts_with("arrive-by: bad stock: ")
      expect refused.stderr.ends_with("{reason}\n")
    }

    expect run_command("shop.json mug --to london --stock missing.json").exit_code == 2
  })
}

// ---- Escaping names ----

test "a name's control characters are escaped in the report, and kept in the JSON" with scenarios {
  with_tool(() => {
    shop = example_json().replace(`"leeds"`, `"le\neds\u001b[2J"`)
    lines = ask("mug", shop: shop).stdout.lines().map(line => "{line}")
    expect lines.size == 6 and lines[2] == `    mug from le\x0aeds\x1b[2J`
    offers = json.decode<List<Offer>>(ask("mug --json", shop: shop).stdout)
    expect (try offers[0].one_shipment).shipments[0].warehouse == "le\neds\u{1b}[2J"
  })
}

test "a refusal escapes names as other messages do, and keeps its line number" with scenarios {
  with_tool(() => {
    stock = `{"leeds": {` + "\n" + `"12\" Z\u00fcrich\u001b[2J\u009b": {"on_hand": -1}}}`
    path = `"leeds.12" Zürich\x1b[2J\xc2\x9b.on_hand, line 2"`
    expect ask("mug", stock: stock).stderr == "arrive-by: bad stock: {path}: can't be negative\n"
  })
}

test "the JSON escapes what could control a terminal, and leaves other letters" with scenarios {
  with_tool(() => {
    odd = `"Zürich\u009b2J\u007f\u202e"`
    printed = ask("mug --json", shop: example_json().replace(`"leeds"`, odd)).stdout
    expect printed.contains(`"warehouse": ` + odd)
    plan = json.decode<List<Offer>>(printed)[0].one_shipment else panic("no plan")
    expect plan.shipments[0].warehouse == "Zürich\u{9b}2J\u{7f}\u{202e}"
  })
}

fn is_safe(printed: Str) -> Bool {
  printed.char_list().all(c => c is '\n' | '\t' or not c.is_unsafe_to_print())
}

// Gives a warehouse a name, tries each kind of output that shows it, and returns the JSON.
fn check_outputs(name: Str) -> Text {
  written = json.quote(name)
  shop = example_json().replace(`"leeds"`, written)
  for basket in ["mug", "mug --steps"] { expect is_safe(ask(basket, shop: shop).stdout) }

  for (usual, bad) in [(`"leeds"`, "{written}: 0, \"leeds\""), (`"Europe/London"`, written)] {
    refused = ask("mug", shop: example_json().replace(usual, bad))
    expect refused.exit_code == 2 and is_safe(refused.stderr)
  }

  printed = ask("mug --json", shop: shop).stdout
  expect is_safe(printed)
  plan = json.decode<List<Offer>>(printed)[0].one_shipment else panic("no plan")
  expect plan.shipments[0].warehouse == name
  printed
}

test "no character can control the terminal in any output, and the JSON escapes no others"
    with scenarios {
  set_time_limit(120s)
  var unsafe = "", safe = ""
  for code in 0..=0x10ffff {
    c = Char.of(u32(code)) else continue
    if c.is_unsafe_to_print() { unsafe.push_char(c) } else { safe.push_char(c) }
  }

  with_tool(() => {
    expect check_outputs(safe).contains(json.quote(safe))
    for between in ["", "é", `\`, `"`] {
      _ = check_outputs(unsafe.char_list().map(c => "{c}").join(between))
    }
  })
}
