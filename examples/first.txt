# North is cut off, and its letter has to wait until it's back.
offices hq north south
split north
register north Letter
register hq Map
settle
join
settle
