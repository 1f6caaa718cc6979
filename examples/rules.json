{
  "deadlines": {"first_use_months": 84, "suspension_months": 36, "continuous_use_days": 90},
  "spacing": [
    {"band": "3400-4200", "within_degrees": 7},
    {"band": "10700-12750", "within_degrees": 6},
    {"band": "17700-20200", "within_degrees": 8}
  ]
}
