watch watch amina
phone phone amina
tablet coach

# Amina's watch goes flat after her warm-up. She starts it again later, and pauses it once.
day 2027-01-05
record watch 06:00-06:20 4000
record watch 06:35-06:50 4400 06:53-07:10 4900
record phone 05:59:40-07:10:15 16500

# The phone's contact is dropped early, so the coach sees two runs, both still arriving.
sync watch coach
sync phone coach drop 5
name coach amina 06:10 Warm-up
name coach amina 06:40 Tempo
distance coach amina 06:35-06:50 4500
show coach

# A little more arrives, and is lost in a crash before it's saved.
sync phone coach drop 4
crash coach

# Both devices record the matatu ride to Eldoret. She deletes it before the phone has synced.
record watch 14:00-14:45 34000
record phone 13:59:30-14:45:20 34200
delete watch amina 14:10
