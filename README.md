# lookback
A Stet package that pairs each item with its counterpart from an earlier period.
