[
  {"date": "2013-01-01", "event": "file", "filing": "C", "position": 10, "bands": ["3400-3800"]},
  {"date": "2013-06-01", "event": "arrive", "satellite": "C1", "filing": "C", "bands": ["3600-3700"]},
  {"date": "2013-06-01", "event": "arrive", "satellite": "C2", "filing": "C", "bands": ["3700-3900"]},
  {"date": "2014-01-01", "event": "amend", "filing": "C", "withdraw": ["3500-3600"]},
  {"date": "2016-01-01", "event": "file", "filing": "B", "position": 12, "bands": ["3800-4000"]},
  {"date": "2017-01-01", "event": "file", "filing": "A", "position": 8, "bands": ["3800-4000"]},
  {"date": "2018-01-01", "event": "amend", "filing": "C", "add": ["3800-4200"]},
  {"date": "2019-03-01", "event": "leave", "satellite": "C1"},
  {"date": "2020-12-01", "event": "arrive", "satellite": "C3", "filing": "C", "bands": ["4100-4200"]}
]
