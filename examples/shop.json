{
  "methods": {
    "standard": {
      "working_days": ["mon", "tue", "wed", "thu", "fri"],
      "holidays": ["2027-01-01", "2027-03-26", "2027-03-29"]
    },
    "express": {
      "working_days": ["mon", "tue", "wed", "thu", "fri", "sat"],
      "holidays": ["2027-01-01"]
    }
  },
  "destinations": {
    "london": {
      "time_zone": "Europe/London",
      "delivery_days": ["mon", "tue", "wed", "thu", "fri", "sat"],
      "holidays": ["2027-01-01", "2027-03-26", "2027-03-29"]
    },
    "orkney": {
      "time_zone": "Europe/London",
      "delivery_days": ["tue", "fri"],
      "holidays": ["2027-01-01", "2027-03-26"]
    }
  },
  "warehouses": {
    "leeds": {
      "time_zone": "Europe/London",
      "packing_hours": [
        { "days": ["mon", "tue", "wed", "thu", "fri"], "from": "08:00", "to": "17:00" },
        { "days": ["sat"], "from": "09:00", "to": "12:00" }
      ],
      "holidays": ["2027-01-01", "2027-03-26", "2027-03-29"],
      "preparation_minutes": { "mug": 30, "teapot": 45, "engraved-tray": 960 },
      "shipping": {
        "standard": {
          "pickups": [{ "days": ["mon", "tue", "wed", "thu", "fri"], "at": "15:00" }],
          "transit_days": { "london": 2, "orkney": 4 }
        },
        "express": {
          "pickups": [
            { "days": ["mon", "tue", "wed", "thu", "fri"], "at": "16:30" },
            { "days": ["sat"], "at": "12:00" }
          ],
          "transit_days": { "london": 1 }
        }
      }
    },
    "venlo": {
      "time_zone": "Europe/Amsterdam",
      "packing_hours": [
        { "days": ["mon", "tue", "wed", "thu", "fri"], "from": "06:00", "to": "22:00" }
      ],
      "holidays": ["2027-01-01", "2027-03-29", "2027-04-27"],
      "preparation_minutes": { "mug": 15, "kettle": 60 },
      "shipping": {
        "standard": {
          "pickups": [{ "days": ["mon", "tue", "wed", "thu", "fri"], "at": "20:00" }],
          "transit_days": { "london": 4, "orkney": 6 }
        }
      }
    }
  }
}
