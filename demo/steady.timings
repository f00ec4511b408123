# A motor that holds 1,200 rpm.
50000 50000 50000 50000 50000 50000 50000 50000 50000 50000
50000 50000 50000 50000 50000 50000 50000 50000 50000 50000
50000 50000 50000 50000 50000 50000 50000 50000 50000 50000
50000 50000 50000 50000 50000 50000 50000 50000 50000 50000
