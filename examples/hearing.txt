# Headquarters and two traveling hearings.
offices hq north south

register north Harbor logbook
settle

# Headquarters proposes a place for the map, and is cut off before anyone hears of it.
register hq Survey map
split hq
register hq Witness letter

# The two hearings are a majority, so they carry on.
register south Tide tables
settle

# Headquarters learns exhibit 2. Its yellow map then goes ahead of the red entries.
register north Radio log
split north
join hq south
settle
show
