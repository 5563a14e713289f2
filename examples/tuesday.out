phone lost contact with coach after 5 entries
coach named amina's 2027-01-05 05:59:40-06:20:00 "Warm-up"
coach named amina's 2027-01-05 06:35:00-07:10:00 "Tempo"
coach entered 4,500 m for amina's 2027-01-05 06:35:00-06:50:00

== coach shows ==
amina, week of 2027-01-04: 13,477 m
  2027-01-05 05:59:40-06:20:00   4,077 m  Warm-up  (still arriving)
             05:59:40-06:00:00      77 m  phone
             06:00:00-06:20:00   4,000 m  watch
  2027-01-05 06:35:00-07:10:00   9,400 m  Tempo  (still arriving)
             06:35:00-06:50:00   4,500 m  entered by hand on coach
             06:50:00-06:53:00            (paused)
             06:53:00-07:10:00   4,900 m  watch

phone lost contact with coach after 4 entries
coach crashed, and lost 2 unsaved entries
watch deleted amina's 2027-01-05 14:00:00-14:45:00

== After all devices have met, they agree ==
amina, week of 2027-01-04: 17,744 m
  2027-01-05 05:59:40-07:10:15  17,744 m  Warm-up + Tempo
             05:59:40-06:00:00      77 m  phone
             06:00:00-06:20:00   4,000 m  watch
             06:20:00-06:35:00   3,506 m  phone
             06:35:00-06:50:00   4,500 m  entered by hand on coach
             06:50:00-06:53:00     702 m  phone
             06:53:00-07:10:00   4,900 m  watch
             07:10:00-07:10:15      59 m  phone
