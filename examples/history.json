[
  {"date": "2017-03-01", "event": "file", "filing": "NORDSAT", "position": 16, "bands": ["10950-11450"]},
  {"date": "2019-06-10", "event": "arrive", "satellite": "Nord 1", "filing": "NORDSAT", "bands": ["10950-11200"]},
  {"date": "2020-09-15", "event": "file", "filing": "AURORA", "position": 19.2, "bands": ["3700-4200", "10950-11700"]},
  {"date": "2021-02-01", "event": "file", "filing": "MERIDIAN", "position": 23.5, "bands": ["11700-12200"]},
  {"date": "2022-04-20", "event": "amend", "filing": "AURORA", "add": ["11700-11900"]},
  {"date": "2022-11-30", "event": "agree", "filing": "AURORA", "neighbor": "NORDSAT", "bands": ["10950-11100"]},
  {"date": "2023-01-12", "event": "arrive", "satellite": "Aurora C", "filing": "AURORA", "bands": ["3700-4000"]},
  {"date": "2023-05-05", "event": "arrive", "satellite": "Aurora K", "filing": "AURORA", "bands": ["10950-11700"]},
  {"date": "2025-08-01", "event": "leave", "satellite": "Aurora C"}
]
