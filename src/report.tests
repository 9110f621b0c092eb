import ./samples

test "figures have four digits" {
  expect [0.000123, 0.5, 9.9996, 31.831, 999.4, 999.6, 123456.7].map(value => figure(value))
    == ["0.000123", "0.5000", "10.00", "31.83", "999.4", "1000", "123457"]
}

expect clock_time(3_599_500) == "1:00:00" and clock_time(61_499) == "0:01:01"

test "each outcome has its row" {
  done = samples.survey_of_each_outcome()
  expect readings(done, 1.0) == """
    Level     A     B     M     N     Time Current Gain Cycles      Ohms     Ohm-m
        1     1     4     2     3  0:01:05  0.2 mA  256      4     15.92     100.0
        1     1     4     2     3     kept  0.2 mA  256      4     15.92     100.0
        1     1     4     2     3        -  omitted: stake 2 passed no current
        1     1     4     2     3        -  omitted: stake 3 is too dry
        1     1     4     2     3  0:00:00  omitted: the source couldn't hold its current
        1     1     4     2     3  0:00:00  omitted: the voltage was too high for the meter
        1     1     4     2     3  0:00:00  omitted: the signal was too weak
        1     1     4     2     3  0:00:00  omitted: the voltage had the wrong sign
        1     1     4     2     3  0:00:00  omitted: no agreement in 12 cycles

    """
  expect summary(done, Contents {}).starts_with("9 planned, 1 kept, 1 read, 7 omitted.\nIt took")
}

test "every stake that isn't good is listed for watering" {
  expect watering([:good(5000)]) == "No stake needs watering.\n"
  expect watering([:dry(7600), :good(900), :too_dry(80_100), :loose]) == """
    Water these stakes:
      stake 1: dry, about 8 kΩ
      stake 3: too dry to use, about 80 kΩ
      stake 4: no contact, so check its clip and push it in too

    """
}

test "a line with no good stake gets a warning" {
  expect watering([:dry(7600), :loose]).ends_with("some may be better than they look.\n")
}
