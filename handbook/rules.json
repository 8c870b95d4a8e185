{
  "normal": {
    "superheat_f": {"min": 6, "max": 20},
    "subcooling_f": {"min": 5, "max": 15},
    "condenser_split_f": {"min": 15, "max": 30},
    "evaporator_split_f": {"min": 7, "max": 20},
    "drier_drop_f": {"min": -3, "max": 3}
  },
  "faults": [
    {
      "name": "low charge",
      "when": {"superheat_f": "high", "subcooling_f": "low"},
      "advice": "Find the leak before adding refrigerant."
    },
    {
      "name": "overcharge or air in the system",
      "when": {"subcooling_f": "high", "condenser_split_f": "high"},
      "advice": "Check the standing pressure, and weigh the charge."
    },
    {
      "name": "dirty condenser",
      "when": {"subcooling_f": "low_or_normal", "condenser_split_f": "high"},
      "advice": "Clean the coil, and check its fan."
    },
    {
      "name": "clogged drier",
      "when": {"superheat_f": "high", "subcooling_f": "normal_or_high", "drier_drop_f": "high"},
      "advice": "Replace the filter drier."
    },
    {
      "name": "expansion valve underfeeding",
      "when": {"superheat_f": "high", "subcooling_f": "normal_or_high", "drier_drop_f": "normal"},
      "advice": "Check the valve's inlet screen and power head."
    },
    {
      "name": "expansion valve overfeeding",
      "when": {"superheat_f": "low", "evaporator_split_f": "low_or_normal"},
      "advice": "Check that the sensing bulb is tight and insulated."
    },
    {
      "name": "low evaporator airflow",
      "when": {"superheat_f": "low", "evaporator_split_f": "high"},
      "advice": "Look for ice, a stopped fan or stock against the coil."
    }
  ]
}
