// Builds cooperatives and forecasts for the tests.
import time
import ./cooperative { Cooperative }
import ./forecast { Forecast }

// The salt limit is 1 g/L. The canal is empty at 0 m and full at 1 m.
pub data Setup {
  capacity: Int = 100_000,
  level_cm: Int = 0,
  gate_rate: Int = 1000,
  canal_loss: Int = 0,
}

pub fn Setup.cooperative(self) -> Cooperative {
  Cooperative.parse("""
    \{"salt_limit_g_per_l": 1,
     "canal": \{"capacity_liters": {@capacity}, "empty_m": 0, "full_m": 1,
       "level_m": {@level_cm}e-2, "gate_liters_per_minute": {@gate_rate},
       "loss_liters_per_day": {@canal_loss}},
     "pumps": [], "fields": []}
    """)
}

// Each reading is a height in centimeters and salt in mg/L. The first is on 2027-02-01.
pub fn river_of(readings: [(Int, Int)], first_hour: Int = 0) -> Forecast {
  first_day = time.Date.of(2027, 2, 1) else panic("that's a date")
  var text = "date,hour,height_m,salt_g_per_l\n"
  for at, reading in readings {
    hour = first_hour + at
    date = first_day.plus_days(hour / 24) else panic("a test's forecast is short")
    text.add("{date},{hour % 24},{reading.0}e-2,{reading.1}e-3\n")
  }

  Forecast.parse(text)
}
