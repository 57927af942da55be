# An urgent entry goes to the front, and takes its own office's earlier entry with it.
offices hq north
split north
register hq Receipt
register north Map
urgent north Confession
join
settle
