# Loan files, in the order that they were checked. A dot is a clean file, and an x is an error.
.......... .x........  # Monday: one form wasn't signed.
.......... x.........  # Tuesday
......x... ..........  # Wednesday
ok
