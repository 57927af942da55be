# A hearing opens, takes evidence and closes. Headquarters then carries on without it.
offices hq
open east at hq
register east Letter
settle
close east at east
settle
split east
register hq Map
show
