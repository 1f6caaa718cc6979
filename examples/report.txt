Filing    MHz          Priority    Standing                      Next action                                   Coordinate with
NORDSAT   10950-11200  2017-03-01  protected                     none
NORDSAT   11200-11450  2017-03-01  lost 2024-03-02 (never used)  file again
AURORA    3700-4000    2020-09-15  suspended                     resume use by 2028-08-01
AURORA    4000-4200    2020-09-15  pending                       bring into use by 2027-09-15
AURORA    10950-11100  2020-09-15  protected                     none
AURORA    11100-11200  2020-09-15  pending                       coordinate                                    NORDSAT
AURORA    11200-11700  2020-09-15  protected                     none
AURORA    11700-11900  2022-04-20  pending                       coordinate, and bring into use by 2029-04-20  MERIDIAN
MERIDIAN  11700-12200  2021-02-01  pending                       bring into use by 2028-02-01
