# A yellow entry can end up behind one that was red, once their proposed order is overruled.
offices a b c d e

# The map turns yellow at b, and the letter is red at a.
split b c d
settle
register b Map
split b
register a Letter

# A majority proposes the map and then the letter. It's interrupted, so both are yellow at a.
join a b e
step a
split a

# A majority that knows of neither overrules that order.
split c d e
settle

# a heard of the letter first, so that becomes exhibit 1.
join
settle
